import ./generator
import ./samples { clip, ending, lisp, sample_puzzle, tram }

// In `keys`, u and d move earlier and later, U and D go to an end, t takes a tip, r runs the
// order, and a dot picks up or puts down.
fn after(keys: Str, kind: Kind = :practice) -> Game {
  var game = Game.new(sample_puzzle(), kind)
  for key in keys.chars {
    match key {
      'u' => game.move(:earlier)
      'd' => game.move(:later)
      'U' => game.move_to_end(:earlier)
      'D' => game.move_to_end(:later)
      't' => game.take_tip()
      'r' => game.run()
      else => game.pick_up_or_put_down()
    }
  }

  game
}

test "stepping stops at both ends, and leaves the order alone" {
  expect after("u").step == 0 and after("u").current_event() is none
  expect after("dd").current_event() == clip
  expect after("dddddd").step == 4 and after("D").step == 4 and after("DU").step == 0
  expect after("dddduu").timeline == sample_puzzle().dealt
}

test "the earlier glossary can't be picked up, and nothing goes before it" {
  expect not after(".").is_holding
  expect after("dd.uuu").timeline == [clip, ending, lisp, tram] and after("dd.uuu").step == 1
}

test "an event that's held moves along until it's put down" {
  expect after("d.dd.d").timeline == [clip, lisp, ending, tram]
  expect after("D.U").timeline == [tram, ending, clip, lisp]
}

test "a win puts the card down" {
  expect not after("d.dd").order_wins()
  game = after("d.ddduu")
  expect game.order_wins() and not game.is_holding and game.step == 2
}

test "an order that isn't the real one wins too" {
  expect after("ddd.uu.d.dd").timeline == [lisp, clip, tram, ending]
  expect after("ddd.uu.d.dd").order_wins()
}

test "carrying an event to an end stops at a win" {
  game = after("d.dd.d.U")
  expect game.timeline == [clip, lisp, tram, ending] and game.step == 3
}

test "a tip moves the next real event into place, and vouches for those before it" {
  game = after("d.t")
  expect game.timeline == [clip, ending, lisp, tram] and game.step == 1 and not game.is_holding
  expect game.is_confirmed(1) and not game.is_confirmed(each(0, 2))
  expect not after("t.d").is_confirmed(each(1, 2))
  expect after("d.dd.t").is_confirmed(each(1, 2, 3))
}

test "a tip leaves a winning order alone, even if it isn't the real one" {
  game = after("ddd.uu.d.ddt")
  expect game.timeline == [lisp, clip, tram, ending] and game.tips_taken == 0
}

test "a run costs a trial only if its order is new" {
  expect after(each("", "r", "d.dur"), :challenge).trials() == 0
  expect after("d.d", :challenge).is_untried() and not after("d.du", :challenge).is_untried()

  game = after(each("d.dr", "d.drr", "d.dr.ur.dr"), :challenge)
  expect game.notebook == [[ending, clip, lisp, tram], [clip, ending, lisp, tram]]
  expect game.step == 2 and not game.is_holding and not game.is_untried()
}

test "in a challenge, a right order is carried on, and wins only when it's run" {
  right = after("d.D", :challenge)
  expect right.timeline == right.puzzle.history and right.is_holding and not right.order_wins()
  expect after("d.dd.d.U", :challenge).timeline == [tram, clip, lisp, ending]

  won = after("d.Dr", :challenge)
  expect won.order_wins() and won.score() == Score { trials: 1, tips: 0 }
}

test "a tip runs the order that she had, and not the one that it makes" {
  expect after("d.Dt", :challenge) == after("d.Dr", :challenge)

  game = after("ttt", :challenge)
  expect game.timeline == game.puzzle.history and game.is_untried() and game.trials() == 2
  expect after(each("tttr", "tttt"), :challenge).score() == Score { trials: 3, tips: 3 }
}

test "a won challenge plays as practice does, and keeps its result" {
  keys = each(".u", ".ur", ".UD", ".Ut", ".Uttt", ".t")
  (game, practice) = (after("d.Dr{keys}", :challenge), after("d.D{keys}"))
  expect game.timeline == practice.timeline and game.is_holding == practice.is_holding
  expect game.order_wins() == practice.order_wins() and not game.is_untried()
  expect game.trials() == 1 and game.score() == Score { trials: 1, tips: 0 }
}

test "a run does nothing in practice" {
  keys = each("", "d.d", "d.D")
  expect after("{keys}r") == after(keys)
}

type Action = move(Direction) | move_to_end(Direction) | grab | tip

test "whatever she has done, tips lead to a win" (actions: List<Action>, seed: u8) {
  var game = Game.new(generator.generate(:station, seed))
  for action in actions {
    match action {
      :move(direction) => game.move(direction)
      :move_to_end(direction) => game.move_to_end(direction)
      :grab => game.pick_up_or_put_down()
      :tip => game.take_tip()
    }
  }

  for _ in 1..game.timeline.size { game.take_tip() }
  expect game.order_wins()
}
