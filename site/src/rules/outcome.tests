import ./batch { Batch }
import ./examples { by_the_beans }
import ./samples { light }

test "a row's percentages add up to 100 where rounding each would give 101" {
  // Of 386 seconds, these are 44.6%, 29.5% and 25.9%.
  row = outcome(Roast(by_the_beans, Batch { ..light, grams: 100, moisture: 90 }))
  expect [row.drying, row.browning, row.development].map(span => (span.seconds, span.percent))
    == [(172, 45), (114, 29), (100, 26)]
}
