fn pickup_by(deadline: Minute, is_cooled: Bool = false) -> Pickup {
  Pickup { run: Run { cutoff: 900, arrival: 960, is_cooled }, deadline }
}

// The shelf has 1 unit, and 3 more at 600. The warehouse has none, and 2 free ones at 700.
fn need_of(quantity: Int) -> Need {
  Need {
    product: 0,
    quantity,
    is_cold: false,
    shelf: Stock { on_hand: 1, incoming: 3, restock_at: 600 },
    warehouse: Stock { reserved: 3, incoming: 5, restock_at: 700 },
  }
}

test "a pairing rests on the later restock where that's enough" {
  pairing = Pairing { shelf: pickup_by(800), warehouse: pickup_by(750) }
  expect pairing.expiry([need_of(1)], 540) == 750
  expect pairing.expiry([need_of(each(2, 3))], 540) == 700
  expect pairing.expiry([need_of(each(4, 6))], 540) == 600
  expect pairing.expiry([need_of(7)], 540) is none
}

test "a basket expires with the first of its products" {
  pairing = Pairing { shelf: pickup_by(800), warehouse: pickup_by(750) }
  needs = [need_of(3), need_of(4), need_of(2)]
  expect pairing.expiry(needs, 600) == 600
  expect pairing.expiry(needs, 601) is none
}

test "a pickup carries no restock that's due after its deadline, and nothing cold unless cooled" {
  stock = need_of(1).shelf
  expect capacity(pickup_by(600), stock, false, 540) == 4
  expect capacity(pickup_by(599), stock, false, 540) == 1
  expect capacity(pickup_by(600), stock, true, 540) == 0
  expect capacity(pickup_by(600, is_cooled: true), stock, true, 540) == 4
}
