// Small pieces that several steps share.
import icons { Icon }
import json
import extra/data_table { Query }
import ../paste/cells { Problem }
import ../rules/line { Line }
import ../rules/replay { Quantity }
import ../rules/sides { Side }
import ../session

// A step's heading and what it's for, with its buttons as the children.
pub view StepHeader(title: Str, detail: Str, children: view()) {
  <header class="step-header">
    <hgroup><h2>{title}</h2><p>{detail}</p></hgroup>
    <div class="row">children()</div>
  </header>
}

pub view HospitalName(side: Side) {
  <span class="hospital-name side-{side.name}">{session.name_of(side)}</span>
}

pub view EssentialBadge(required: Quantity) {
  if required > 0 {
    <span class="badge essential">
      <Icon name={icons.shield_check}/>"Essential, min. {required}"
    </span>
  }
}

pub view TargetBadge() {
  <span class="badge for-target"><Icon name={icons.target}/>"For a target"</span>
}

// Both hospitals may have a product of the same name, so a control's label says whose it is.
pub fn label_of(name: Str, side: Side) -> Text { "{name} at {session.name_of(side)}" }

pub fn line_label(line: Line) -> Text {
  if line.is_paired() { return line.title }
  label_of(line.name, if line.is_stocked_at(:first) { :first } else { :second })
}

pub fn line_id(line: Line) -> Text { json.encode(line.key) }

// A data table that isn't paged would draw only the rows in view, and in columns of a fixed width.
// So this asks for one page that's large enough for any pack.
pub fn all_rows_query() -> Query { Query { page_size: 10_000 } }

const max_problems_shown = 4

// What's wrong with some pasted text, if anything.
pub view Problems(problems: [Problem]) {
  if problems.is_empty() { return }

  shown = problems[..min(problems.size, max_problems_shown)]

  <ul class="problems" role="alert">
    for problem in shown key problem.line { <li>"Line {problem.line}: {problem.message}"</li> }
    if problems.size > shown.size { <li>"And {problems.size - shown.size} more."</li> }
  </ul>
}

// A list of things that the planner might not expect, and then what they mean, as the children.
pub view Caution(points: [Text], children: view(), ...div) {
  <div class="caution" ...>
    <ul>
      for at, point in points key at { <li>{point}</li> }
    </ul>
    <p>children()</p>
  </div>
}
