// Challenges: what they hide, how their trials are counted, and the notebook.
import random
import extra/term_ui as ui
import ./app { App }
import ./generator { Level }
import ./keystrokes { down, end, enter, escape, send_keys, up }
import ./plays { after_two_trials, arrange, run_order }
import ./printing { dotted, printed }
import ./screens {
  below_timeline, dialog_lines, has_line, not_tried, notebook_keys, order_on, render, screen_of,
  timeline_lines, type_keys,
}

// What the followed word's column has at each step.
fn story_on(screen: Str) -> List<Text> {
  timeline_lines(screen).map(line => {
    line.pad_end(80).char_list()[60..].filter(cell => cell != ' ').map(cell => "{cell}").join("")
  })
}

test "the deal is tried for free, and another order is hidden until she's back" {
  var app = App.new(:lane, 291, :challenge)
  dealt = screen_of(edit app, "")
  expect order_on(dealt) == "A B C" and dealt.contains("0 of 5") and dealt.contains("Trials: 0")
  expect has_line(dealt, "gossip pospa pospa posp_zi papozi ✗")
  expect screen_of(edit app, "r") == dealt

  for keys in ["jj k", " g", "j", "j", "j"] {
    screen = screen_of(edit app, keys)
    expect order_on(screen) == "B A C" and has_line(screen, not_tried)
    expect has_line(screen, "gossip pospa ? ? papozi ?") and has_line(screen, "Trials: 0")
    expect screen.contains("Following 'friend'") and story_on(screen) == ["si·sa", "", "", ""]
  }

  expect screen_of(edit app, "gj j g") == dealt
}

test "the winning order hasn't won until it's run" {
  var app = App.new(:lane, 42, :challenge)
  screen = screen_of(edit app, "jj k")
  expect screen.contains("↕ B") and screen.contains(not_tried) and not screen.contains("Solved")

  won = screen_of(edit app, each("r", "ty"))
  expect has_line(won, "Solved in 1 trial! ★★★ Press n for more. Trials: 1")
}

test "End carries a row past a win in a challenge, but not in practice" {
  var app = App.new(:lane, 42, :challenge), practice = App.new(:lane, 42)
  carried = screen_of(edit app, "j {end}")
  expect order_on(carried) == "B C A" and carried.contains("↕ A")

  tried = screen_of(edit app, "r")
  expect tried.contains("▸ A") and tried.contains("1 of 5") and tried.contains("Trials: 1")

  stopped = screen_of(edit practice, "j {end}")
  expect order_on(stopped) == "B A C" and stopped.contains("Solved unaided!")
}

test "three trials earn two stars, and four earn one" {
  var app = App.new(:lane, 291, :challenge)
  for order in ["B A C", "B C A", "B A C"] { _ = run_order(edit app, order) }
  var slower = copy app
  expect run_order(edit app, "C B A").contains("Solved in 3 trials! ★★ Press n")

  _ = run_order(edit slower, "C A B")
  expect run_order(edit slower, "C B A").contains("Solved in 4 trials! ★ Press n")
}

test "a tip marks its row and leaves the new order untried, and any tip earns one star" {
  var app = App.new(:lane, 291, :challenge)
  first = screen_of(edit app, "ty")
  expect order_on(first) == "C✓ A B" and first.contains(not_tried) and has_line(first, "Trials: 0")

  var quicker = copy app
  expect screen_of(edit quicker, "G kr").contains("Solved in 1 trial with 1 tip! ★ Press n")

  next = screen_of(edit app, "t")
  expect order_on(next) == "C✓ B✓ A" and next.contains(not_tried) and has_line(next, "Trials: 1")
  expect screen_of(edit app, "r").contains("Solved in 2 trials with 2 tips! ★ Press n")
}

test "a level and a number give the same puzzle in both kinds of play" {
  level = each(Level.all)
  expect App.new(level, 42, :challenge).game.puzzle == App.new(level, 42).game.puzzle
}

test "untried orders, right or wrong, look alike at every step, even in their colors" {
  set_time_limit(120s)
  var app = App.new(each(Level.all), 5, :challenge), session = ui.Session.new((80, 24))
  puzzle = copy app.game.puzzle
  var order = copy puzzle.history, rng = random.new(1)
  arrange(edit app, order)
  when_right = render(edit session, edit app)
  for entry in puzzle.entries {
    earlier = printed(entry.origin.word) + if entry.origin.is_late { "*" } else { "" }
    line = "{entry.origin.meaning} {earlier} ? ? {printed(entry.target)} ?"
    expect has_line(when_right.text().replace("»", ""), line)
  }

  for _ in 0..8 {
    if order != puzzle.dealt {
      arrange(edit app, order)
      send_keys(edit session, "g")
      for _ in 0..=order.size {
        frame = render(edit session, edit app)
        expect below_timeline(frame, app.game) == below_timeline(when_right, app.game)
        send_keys(edit session, "j")
      }

      // Following each word in turn brings her back to the first.
      for entry in puzzle.entries {
        start = order.find(:arrival(entry.origin.meaning)).map(at => at + 1) else 0
        var story = List.filled(order.size + 1, Text())
        story[start] = dotted(entry.origin.word)
        expect story_on(type_keys(edit session, edit app, "")) == story
        send_keys(edit session, "l")
      }
    }

    rng.shuffle(edit order)
  }
}

test "the notebook lists the tried orders, and brings one back for free" {
  var app = after_two_trials()
  screen = screen_of(edit app, "lG kb")
  expect screen.contains(" 2  B C A  3 of 5 ")
  expect dialog_lines(screen)
    == ["0 A B C 0 of 5", "1 B A C 1 of 5", "2 B C A 3 of 5", "", notebook_keys]

  back = screen_of(edit app, each(up, "k", "jk", "kkkj", "kk{down}") + each(enter, " "))
  expect order_on(back) == "B A C" and back.contains("1 of 5") and back.contains("Trials: 2")
  expect back.contains("▸ A") and back.contains("Following 'gossip'")
  expect screen_of(edit app, "r") == back
}

test "the board takes no keys behind the notebook, and Esc changes nothing" {
  var app = after_two_trials()
  _ = screen_of(edit app, " k")
  before = copy app
  _ = screen_of(edit app, "bkrtlcn?{escape}")
  expect app == before and app.game.is_holding and app.game.is_untried()
}

test "r and b do nothing in practice" {
  var app = App.new(:lane, 291)
  screen = screen_of(edit app, each("", "jj k", "tt"))
  before = copy app
  expect screen_of(edit app, each("r", "b")) == screen and app == before
  expect screen.contains("←→ follow word  t tip  n new  ? help  q quit")
}

test "after a win, nothing is hidden or counted, and the notebook leads back to it" {
  var app = App.new(:docks, 83, :challenge)
  expect run_order(edit app, "A E D lift B C").contains("Solved in 1 trial! ★★★")
  expect app.game.timeline != app.game.puzzle.history

  screen = screen_of(edit app, "gjjjj G")
  expect order_on(screen) == "A E D B C lift" and screen.contains("6 of 7")
  expect not screen.contains("Solved") and screen_of(edit app, "r") == screen
  expect dialog_lines(screen_of(edit app, "b"))
    == ["0 A B C D E lift 1 of 7", "1 A E D lift B C 7 of 7", "", notebook_keys]
  expect screen_of(edit app, each(enter, "k{enter}ttttt")).contains("Solved in 1 trial! ★★★")
}

test "a notebook that's taller than the window scrolls to every line" {
  set_time_limit(120s)
  var app = App.new(:city, u32.max_value(), :challenge), session = ui.Session.new((80, 24))
  var orders: List<Text> = [order_on(screen_of(edit app, ""))], rng = random.new(1)
  while orders.size <= 30 {
    var names = orders[0].words().map(name => "{name}")
    rng.shuffle(edit names)
    orders.push_unique(names.join(" "))
  }

  counts = orders.map(order => run_order(edit app, order).count("✓"))
  board = type_keys(edit session, edit app, "")
  expect board.contains("Trials: 30") and board.contains("puzzle 4294967295")
  expect order_on(board) == orders[30] and board.count("✓") + board.count("✗") == 8
  expect board.contains("q quit") and not board.contains("…")

  send_keys(edit session, "b")
  key = each(up, "k")
  for number in reverse 0..=30 {
    frame = render(edit session, edit app)
    expect ui.highlighted_text(frame).contains("{number}  {orders[number]}  {counts[number]} of 8")
    expect dialog_lines(frame.text()).has(notebook_keys)
    send_keys(edit session, key)
  }

  expect order_on(type_keys(edit session, edit app, enter)) == orders[0]
}
