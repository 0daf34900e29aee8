import ./plain
import ../tests/worlds { World }

test "each lane has the plain version's promise, and says if its arrival changed" (seed: u32) {
  var world = World(seed), block = Block.empty()
  for _ in 0..2 {
    chain = world.chain(1, lanes)
    now = world.minute()
    branch = chain.branches[0]
    warehouse = chain.warehouses[branch.warehouse]
    var is_cold = [u8(0); lanes]
    is_cold[..].copy_from(chain.must_stay_cold.map(each => u8(each)))

    shelf_timetable = Timetable(branch.shelf, branch.shelf_runs)
    warehouse_timetable = Timetable(warehouse, branch.warehouse_runs)
    before = block
    changed = block.refresh(
      is_cold,
      Route(shelf_timetable, now),
      readiness_of(branch.shelf.stock, now),
      Route(warehouse_timetable, now),
      readiness_of(warehouse.stock, now),
    )

    for k in 0..lanes {
      expected = plain.promise_for(chain, 0, k, now)
      expect block.promise(k) == expected
      expect ((changed >> k) & 1 == 1) == (expected?.arrival != before.promise(k)?.arrival)
    }
  }
}
