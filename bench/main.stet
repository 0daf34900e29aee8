// Times a whole day at a made-up chain. The board is refreshed every five minutes, some stock
// changes in between, and the promise of each changed label is read.

import promises { Board, Changes, Minute }
import random
import ./made_up { apply, day, first_midnight, made_up_chain, made_up_changes, read_shape, usage }

// Stands in for the website. The sum lets two builds' answers be compared.
type Website { labels: Int = 0, sum: Int = 0 }

fn Website.publish(edit self, board: Board, take reported: Changes) {
  var labels = 0, sum = 0
  for (branch, product) in take reported {
    labels += 1
    sum +%= branch +% product
    if board.promise(branch, product) is some(promise) {
      sum +%= Int(promise.arrival) + promise.order_by + Int(promise.source)
    }
  }

  @labels += labels
  @sum +%= sum
}

fn main() -> u8 {
  shape = read_shape() else {
    Log.line("usage: bench {usage}")
    return 2
  }

  var chain = made_up_chain(shape), board = Board(), website = Website {}, rng = random.new(2)
  var editing = 0s, reading = 0s, refreshes = List<Duration>()
  for now in first_midnight..first_midnight + day by 5 {
    news = made_up_changes(edit rng, shape)
    start = Clock.monotonic()
    apply(news, edit chain)
    edited = Clock.monotonic()
    reported = if shape.call is :update and now > first_midnight {
      board.update(news, Minute(now))
    } else {
      board.refresh(chain, Minute(now))
    }

    refreshed = Clock.monotonic()
    website.publish(board, reported)

    editing += edited - start
    refreshes.push(refreshed - edited)
    reading += Clock.monotonic() - refreshed
  }

  var refreshing = 0s
  for time in refreshes { refreshing += time }
  Console.print("{website.labels.with_commas()} changed labels, whose sum is {website.sum}")
  Console.print("the day: {editing + refreshing + reading}")
  Console.print("  editing the chain: {editing}")
  median = refreshes.sorted()[refreshes.size / 2]
  Console.print("  refreshing: {refreshing} (the first {refreshes[0]}, the median {median})")
  Console.print("  reading the labels: {reading}")
  0
}
