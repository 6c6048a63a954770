import ./verdict

fn played(finds: [Bool]) -> Night {
  var night = Night(7)
  for is_found in finds {
    outcome: verdict.Outcome = if is_found { :found } else { :too_few_birds }
    night.record(Verdict { outcome, touched: 0, span: 0 }, [])
  }

  night
}

expect played([]).next_bend() == 20 and played([]).sharpest_found() is none

test "three misses end a night, wherever they fall" {
  night = played([true, false, true, true, false, false, true])
  expect night.attempts.map(attempt => attempt.bend) == [20, 30, 30, 40, 50, 50]
  expect night.is_over() and night.deal() is none
  expect night.sharpest_found() == 40
}

test "seven bridges end a night too" {
  expect played([true; 6]).next_bend() == 80
  expect played([true; 7]).is_over() and played([true; 7]).sharpest_found() == 80
}

test "a night's number fixes its skies, and a retry gets a new one" {
  expect played([]).deal() == Night(7).deal()
  expect played([]).deal() != Night(8).deal()
  expect played([]).deal() != played([false]).deal()
  expect played([false]).deal() != played([false, false]).deal()
}
