import ./call { Call }
import ./progress { Progress }
import ./samples { back_call, back_debt, first_call, next_calls, sent_in_rands }
import ./wording { headline }

const with_latecomer = Script([Turn { call: back_call }], latecomer: Turn { call: first_call })

fn after_first_call() -> Stop {
  var stop = Stop(with_latecomer)
  stop.finish_shout()
  stop
}

fn rows_marked(edit stop: Stop) -> List<Row> {
  stop.finish_change()
  marking = stop.tell_driver(none) else panic("not marked")
  marking.marks.map(marked => marked.row)
}

test "the latecomer cuts in after the first change, and is then owed too" {
  var stop = after_first_call()
  stop.send(:back, 6400)
  expect stop.stage == :listening and stop.earshot.on_show()?.call() == first_call
  stop.finish_shout()
  expect rows_marked(edit stop) == [:first, :back]
}

test "a latecomer who never got to call is never asked about" {
  var stop = after_first_call()
  expect rows_marked(edit stop) == [:back]
}

test "right change that goes to the latecomer's row is still a wrong row" {
  var stop = after_first_call()
  stop.send(:first, 6400)

  // The player pays whoever calls, and then gives the driver a bad sum.
  if stop.earshot.on_show() is some(:turn(turn)) {
    stop.finish_shout()
    stop.send(turn.call.row, Amount(turn.call.change()))
  }

  stop.finish_change()
  marking = stop.tell_driver(3700) else panic("not marked")
  expect (marking.mistakes(), Progress { sums: 6 }.after(marking).sums)
    == ([:wrong_row, :bad_sum], 6)
}

test "a latecomer whose row holds change waits until it's taken back" {
  var stop = after_first_call()
  stop.send(:first, 6400)
  stop.send(:back, 6400)
  expect stop.stage == :giving_change
  stop.take_back(:first)
  expect stop.stage == :listening and stop.earshot.on_show()?.call() == first_call
}

test "change can be sent, taken back and sent again without any call coming on" {
  calls: List<Call> = [
    Call { row: :front, people: 1, fare: 1200, tender: :twenty },
    Call { row: :second, people: 2, fare: 1200, tender: :fifty },
    back_call,
  ]
  var stop = Stop(Script(calls.map(call => Turn { call })))
  for _ in calls { stop.finish_shout() }
  for row, amount in sent_in_rands([(:front, 8), (:second, 26), (:back, 64)]) {
    stop.send(row, amount)
    expect stop.stage == :giving_change
  }

  stop.take_back(:second)
  expect stop.stage == :giving_change and stop.earshot.on_show() is none
  expect stop.sent == sent_in_rands([(:front, 8), (:back, 64)])
  stop.send(:second, 2600)
  stop.finish_change()
  marking = stop.tell_driver(7200) else panic("not marked")
  expect headline(marking) == "Right to the cent"
  expect Progress { sums: 2, memory: 4 }.after(marking) == Progress { sums: 3, memory: 5 }
}

test "a call that's repeated is owed only once" {
  var stop = after_first_call()
  stop.repeat_calls()
  expect stop.earshot.on_show()?.call() == back_call
  stop.finish_shout()
  expect stop.earshot.heard == [back_call] and stop.was_repeated
}

test "a replay after the latecomer has both calls, and each is still owed once" {
  var stop = after_first_call()
  stop.send(:back, 6400)
  stop.finish_shout()
  stop.repeat_calls()
  for call in [back_call, first_call] {
    expect stop.earshot.on_show()?.call() == call
    stop.finish_shout()
  }

  stop.finish_change()
  marking = stop.tell_driver(6000) else panic("not marked")
  expect (marking.books.handed, marking.books.fares, marking.books.owed) == (15_000, 6000, 9000)
  expect marking.mistakes() == [:forgotten]
}

test "a replay begins with the old debt, which is marked but stays out of the books" {
  var stop = Stop(Script(next_calls.map(call => Turn { call }), old_debt: back_debt))
  var shown = List<(Row, Text)>()
  for is_replay in [false, true] {
    if is_replay { stop.repeat_calls() }
    while stop.earshot.on_show() is some(shout) {
      shown.push((shout.row(), shout.words()))
      stop.finish_shout()
    }
  }

  expect shown == [
    (:first, "Two from forty"), (:third, "Three from fifty"),
    (:back, "You owe me R64"), (:first, "Two from forty"), (:third, "Three from fifty"),
  ]
  for row, amount in sent_in_rands([(:first, 16), (:third, 14), (:back, 64)]) {
    stop.send(row, amount)
  }

  stop.finish_change()
  marking = stop.tell_driver(6000) else panic("not marked")
  expect marking.marks.map(marked => marked.verdict) == [:right, :right, :right]
  expect (marking.books.handed, marking.books.fares, marking.books.owed) == (9000, 6000, 3000)
  expect Progress { sums: 3, memory: 5 }.after(marking) == Progress { sums: 4, memory: 5 }
}

test "paying the old debt brings on the latecomer, like any other change" {
  var stop = Stop(
    Script(
      [Turn { call: next_calls[0] }],
      latecomer: Turn { call: next_calls[1] },
      old_debt: back_debt,
    )
  )
  stop.finish_shout()
  stop.send(:back, 6400)
  expect stop.earshot.on_show()?.call() == next_calls[1]
}

test "a stop is marked only once" {
  var stop = after_first_call()
  stop.finish_change()
  expect stop.tell_driver(3600) is not none
  expect stop.tell_driver(3600) is none
}

type Step = finish_shout | send(Row, Amount) | take_back(Row) | repeat | finish | go_back | tell

test "whatever the player does, they're asked about just the calls that were on show" (
  steps: List<Step>,
) {
  var stop = Stop(with_latecomer), shown = Set<Call>()
  for step in steps + [:finish_shout, :finish_shout, :finish, :tell] {
    if stop.earshot.on_show() is some(:turn(turn)) { shown.add(turn.call) }
    match step {
      :finish_shout => stop.finish_shout()
      :send(row, amount) => stop.send(row, amount)
      :take_back(row) => stop.take_back(row)
      :repeat => stop.repeat_calls()
      :finish => stop.finish_change()
      :go_back => stop.return_to_change()
      :tell => _ = stop.tell_driver(none)
    }
  }

  :marked(marking) = stop.stage else panic("not marked")
  asked = marking.marks.filter_map(marked => marked.owed.call())
  expect asked.size == shown.size and asked.all(call => shown.has(call))
}
