// A report as text, for people to read.
import printf
import waitlist { Report }
import waitlist/reports { Grant, NotNeeded, Schedule, Step, Waiting }

pub fn of(report: Report) -> Text {
  var blocks: List<Text> = [
    block("Granted", report.steps.flat_map(step_lines)),
    block("Schedules", report.schedules.map(schedule_line)),
    block("Still waiting", report.waiting.map(waiting_line)),
  ]

  if not report.not_needed.is_empty() {
    blocks.push(block("No longer needed", report.not_needed.map(not_needed_line)))
  }

  if not report.overfull.is_empty() {
    blocks.push(block("Over capacity in the records, and still so", report.overfull))
  }

  blocks.join("\n")
}

fn block(title: Str, lines: [Text]) -> Text {
  var text = "{title}\n"
  if lines.is_empty() { text.add("  none\n") }

  // An id comes from outside, and mustn't be able to forge a line or drive the terminal.
  for line in lines { text.add("  {printf.replace_control_chars(line)}\n") }
  text
}

fn step_lines(step: Step) -> List<Text> {
  lines = step.grants.map(grant_line)
  if lines.size == 1 { return lines }
  ["A circle of {lines.size}, all at once:"] + lines.map(line => "  {line}")
}

fn grant_line(grant: Grant) -> Text {
  line = "#{grant.request} {grant.student} gets {grant.added.join(" and ")}"
  if grant.dropped.is_empty() { line } else { "{line}, drops {grant.dropped.join(" and ")}" }
}

fn schedule_line(schedule: Schedule) -> Text {
  if schedule.sections.is_empty() { return "{schedule.student}: no classes" }
  credits = schedule.credits.text().without_trailing_zeros()
  noun = if schedule.credits == 1 { "credit" } else { "credits" }
  "{schedule.student}: {schedule.sections.join(", ")} ({credits} {noun})"
}

fn waiting_line(waiting: Waiting) -> Text {
  reasons = waiting.reasons.map(reason => reason.text())
  note = if waiting.is_undecided { " (a higher --search-limit may find a circle)" } else { "" }
  "#{waiting.request} {waiting.student} for {waiting.section}: {reasons.join("; ")}{note}"
}

fn not_needed_line(entry: NotNeeded) -> Text {
  "#{entry.request} {entry.student} for {entry.section}: has {entry.held}"
}
