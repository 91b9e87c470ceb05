// What it took to win a challenge, and what that earns.

pub type Stars = Int where 0 <= it <= 3

pub data Score { trials: Size, tips: Size }

pub fn Score.stars(self) -> Stars {
  claim result >= 1
  claim (result == 3) == (@tips == 0 and @trials <= 1)
  claim (result == 2) == (@tips == 0 and 2 <= @trials <= 3)

  if @tips > 0 or @trials > 3 { 1 } else if @trials > 1 { 2 } else { 3 }
}

pub proof fn more_help_never_earns_more(less: Score, more: Score) {
  require less.trials <= more.trials and less.tips <= more.tips

  claim more.stars() <= less.stars()
}

expect [1, 2, 3, 4, 5].map(trials => Score { trials, tips: 0 }.stars()) == [3, 2, 2, 1, 1]
expect Score { trials: each(1..=4), tips: each(1, 2) }.stars() == 1
