import ./exact_rhythms
import ./fixtures { levels_of }

// Writes each section as its ticks, and a repeat's period after a slash.
fn Plan.words(self) -> Text {
  @sections
    .map(section => match section.period {
      some(period) => "{section.start}..{section.end}/{period}"
      none => "{section.start}..{section.end}"
    })
    .join(" ")
}

fn proposed(ticks: [Levels], max_stages: StageLimit, kept_peak: Tick? = none) -> List<Text> {
  propose(ticks, exact_rhythms.find(ticks), [], max_stages, kept_peak).map(plan => plan.words())
}

fn first_plan(pattern: Str, max_stages: StageLimit) -> Text? {
  proposed(levels_of(pattern), max_stages).first()
}

expect first_plan("0369", 100) is none
expect first_plan("909090", 1) is none
expect first_plan("5559000900090006", each(4, 100)) == "0..3 3..15/4 15..16"
expect first_plan("90909090600600600", 4) == "0..8/2 8..17/3"

// A round may start in the middle of a stage, and the last may be cut short.
expect first_plan("009900009900009", 3) == "0..15/6"

// A longer round wins if it saves stages.
expect first_plan("909059090590905", 5) == "0..15/5"

test "a small event is kept while there are stages for it" {
  ticks = levels_of("9060".repeat(5) + "9260" + "9060".repeat(5))
  expect proposed(ticks, 9).has("0..21/4 21..22 22..44/4")
}
