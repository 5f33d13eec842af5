// From a plan's text to what the command prints.
import ./choice { Choice }
import ./heat_report
import ./layout { Layout }
import ./listing
import ./parser
import ./report
import ./survey { Survey }

// The report of areas, the CSV of --pieces, or the report of --heat.
pub type Mode = areas | pieces | heat

pub fn output_for(source: [u8], mode: Mode = :areas, choice: Choice = :whole_site) -> Text {
  layout = Layout.of(parser.parse(source))
  survey = Survey.of(layout)
  rooms = layout.plan.rooms
  output = match mode {
    :areas => report.render(rooms, survey, choice)
    :pieces => listing.render(rooms, survey, choice)
    :heat => heat_report.render(layout.plan, survey, choice)
  }

  // A mistake in the plan comes first, and that includes whatever --heat finds missing.
  choice.check(rooms)
  output
}
