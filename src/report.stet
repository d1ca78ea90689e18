// Writes a comparison as text for the manager.
import unicode { Align }
import ./comparison { Comparison }
import ./outlook { Summary }
import ./plan { Plan }
import ./ranking { ShortageLimit }
import ./season { Leftovers }

const headings: List<(Text, Text)> = [
  ("Brought", "in"),
  ("", "Sold"),
  ("", "Wasted"),
  ("", "Left"),
  ("Chance", "of waste"),
  ("Turned", "away"),
  ("Chance of", "shortage"),
]

// Returns a cell for each of the headings.
fn figures(summary: Summary) -> List<Text> {
  [
    "{summary.brought}",
    summary.sold.decimal_text(),
    summary.discarded.decimal_text(),
    summary.remaining.decimal_text(),
    summary.waste_chance.percent_text(),
    summary.disappointed.decimal_text(),
    summary.shortage_chance.percent_text(),
  ]
}

pub fn write(comparison: Comparison, weekly: Bool, exact: Bool) -> Text {
  var sections = List<Text>()
  for plan in comparison.plans {
    if weekly { sections.push(week_by_week(plan)) }
    if exact { sections.push(exact_figures(plan)) }
  }

  // The advice goes last, where it's still on the screen after a long report.
  sections.push(overview(comparison))
  choices = comparison.plans.filter_map(plan => choice_line(plan, comparison.limit))
  if not choices.is_empty() { sections.push(choices.join("")) }
  sections.push(leftovers_note(comparison.leftovers) + advice(comparison))
  sections.join("\n")
}

fn week_by_week(plan: Plan) -> Text {
  var rows = heading_rows(before: ["Week"])
  for at, summary in plan.weeks {
    label: List<Text> = ["{at + 1}"]
    rows.push(label + figures(summary))
  }

  alignments = List.filled(1 + headings.size, Align.right)
  "{title(plan)}, up to the end of each week:\n{unicode.format_table(rows, alignments)}"
}

fn exact_figures(plan: Plan) -> Text {
  summary = plan.season_end()
  """
    {title(plan)}, exactly:
      brought in          {summary.brought}
      sold                {summary.sold.exact_text()}
      wasted              {summary.discarded.exact_text()}
      left                {summary.remaining.exact_text()}
      chance of waste     {summary.waste_chance.exact_text()}
      turned away         {summary.disappointed.exact_text()}
      chance of shortage  {summary.shortage_chance.exact_text()}

    """
}

fn overview(comparison: Comparison) -> Text {
  var rows = heading_rows(before: ["Schedule", "Rule"])
  rows[1].push("Limit")
  for plan in comparison.plans {
    labels: List<Text> = [plan.schedule_name, plan.rule.title()]
    verdict: Text = if comparison.limit.allows(plan.season_end()) { "met" } else { "missed" }
    rows.push(labels + figures(plan.season_end()) + [verdict])
  }

  alignments = List.filled(2, Align.left) + List.filled(headings.size, Align.right)
  unicode.format_table(rows, alignments)
}

fn heading_rows(before: List<Text>) -> List<List<Text>> {
  [
    List<Text>.filled(before.size, "") + headings.map(heading => heading.0),
    before + headings.map(heading => heading.1),
  ]
}

fn choice_line(plan: Plan, limit: ShortageLimit) -> Text? {
  choice = try plan.choice
  verdict = if limit.allows(plan.season_end()) { "is best as" } else { "misses the limit even as" }
  "{title(plan)}, {verdict}: {choice.text()}\n"
}

table leftovers_note(leftovers: Leftovers) -> Str {
  :kept   => ""
  :wasted => "Wheels left after the last week count as waste.\n"
}

fn advice(comparison: Comparison) -> Text {
  limit = "Shortage limit: {limit_text(comparison.limit)}.\n"
  at = comparison.recommended else return "{limit}No schedule meets the limit.\n"
  plan = comparison.plans[at]
  "{limit}Recommended: {title(plan)}. None that meets the limit wastes less.\n"
    + glut_warning(plan.season_end())
}

fn glut_warning(end: Summary) -> Str {
  claim result.is_empty() == end.remaining.is_at_most(end.sold)

  if end.remaining.compare(end.sold) <= 0 { return "" }
  "It leaves more wheels than it sells. Leftovers cost nothing unless you add \"leftovers: wasted\".\n"
}

fn limit_text(limit: ShortageLimit) -> Text {
  match limit {
    :chance(most) => "a {most.percent_text()} chance of turning anyone away during the season"
    :customers(most) => "{most.decimal_text()} customers turned away in an average season"
  }
}

fn title(plan: Plan) -> Text { "\"{plan.schedule_name}\", sold {plan.rule.title()}" }
