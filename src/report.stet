// A Standing as text for people.
import printf
import unicode
import ./payload { Transponder }
import ./plan { Shortfall }
import ./policy { Money, Verdict }
import ./standing { Assessment, MonthOfService, Standing }
import ./warning { Subject, subjects }

pub fn text(assessment: Assessment) -> Text {
  standing = assessment.standing
  sections = [
    summary(standing),
    crossings(standing),
    remaining_months(standing),
    warning(standing, assessment.payload.working_transponders()),
  ]
  sections.filter(section => not section.is_empty()).join("\n")
}

table describe(verdict: Verdict) -> Str {
  :within_deductible => "within the deductible"
  :partial           => "partial loss"
  :total             => "total loss"
}

fn summary(standing: Standing) -> Text {
  loss = standing.loss
  past =
    standing.months.sum(each => if each.month < standing.as_of { each.lost.total() } else { 0 })
  name = printf.replace_control_chars(standing.satellite)

  settlement = standing.settlement
  var amounts: List<List<Text>> = [
    amount_row("Owed in all", settlement.owed),
    amount_row("Paid", settlement.paid),
  ]
  if settlement.paid_later > 0 {
    amounts.push(amount_row("Paid later", settlement.paid_later))
  }

  amounts.push(amount_row("Payable now", settlement.payable))
  if settlement.overpaid > 0 { amounts.push(amount_row("Overpaid", settlement.overpaid)) }

  "{name}, as of {standing.as_of}: {describe(standing.verdict)}\n"
    + cover_line(standing)
    + "Lost {loss.lost.with_commas()} of {loss.planned.with_commas()} transponder-months "
    + "({standing.loss_percent}%): "
    + "{past.with_commas()} past and {(loss.lost - past).with_commas()} to come\n\n"
    + unicode.format_table(amounts, [:left, :right])
}

fn cover_line(standing: Standing) -> Text {
  cover = standing.cover else return ""
  "Cover {cover.from} to {cover.to}, "
    + "excluding {cover.excluded.with_commas()} transponder-months for earlier damage\n"
}

fn amount_row(label: Str, amount: Money) -> List<Text> { [label, amount.text().with_commas()] }

fn crossings(standing: Standing) -> Text {
  if standing.crossings.is_empty() { return "" }

  rows = standing.crossings.map(crossing => {
    row: List<Text> = ["{crossing.month}", "{crossing.loss_percent}%", describe(crossing.verdict)]
    row
  })

  "When the verdict changed\n" + unicode.format_table(rows, [:left, :right])
}

// Each row is a run of months with the same service.
fn remaining_months(standing: Standing) -> Text {
  remaining = standing.months.filter(each => each.month >= standing.as_of)
  if remaining.is_empty() { return "The planned life is over.\n" }

  var rows: List<List<Text>> = [["From", "To", "Planned", "Can run", "Lost each month"]]
  for run in remaining.chunks_by(each => (each.planned, each.running, each.lost)) {
    rows.push(service_row(run[0], run[run.size - 1]))
  }

  "Remaining months, with every usable spare switched in\n"
    + unicode.format_table(rows, [:left, :left, :right, :right])
}

fn service_row(first: MonthOfService, last: MonthOfService) -> List<Text> {
  ["{first.month}", "{last.month}", "{first.planned}", "{first.running}", causes(first.lost)]
}

fn causes(lost: Shortfall) -> Text {
  var parts = List<Text>()
  if lost.fuel > 0 { parts.push("{lost.fuel} to fuel") }
  if lost.hardware > 0 { parts.push("{lost.hardware} to hardware") }
  if lost.power > 0 { parts.push("{lost.power} to power") }
  if parts.is_empty() { "none" } else { parts.join(", ") }
}

fn warning(standing: Standing, working: [Transponder]) -> Text {
  if standing.cover is some(cover) and standing.as_of > cover.to {
    return "Cover has ended, and later damage is left out.\n"
  }

  if standing.verdict == :total { return "" }

  var lines = subjects(standing.tipping.units, working).map(failure_line)
  if standing.tipping.fuel_kg is some(kg) { lines.push("- {kg} kg of fuel or more is lost\n") }
  if lines.is_empty() {
    return "No single further failure would make the loss total.\n"
  }

  "Any one of these would make the loss total\n" + lines.join("")
}

fn failure_line(subject: Subject) -> Text {
  match subject {
    :unit(name) => "- {printf.replace_control_chars(name)} fails\n"
    :band(band) => "- any {printf.replace_control_chars(band)} transponder fails\n"
  }
}
