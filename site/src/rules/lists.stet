// The lists that the distribution center packs from: the core, and each hospital's additions.
import csv
import ./line { Line }
import ./override { Part, amount_in }
import ./plan { PlannedLine }
import ./sides { Side }
import ./study { Study }

pub const all_parts: List<Part> = [:core, :addition(:first), :addition(:second)]

pub data Entry { line: Line, quantity: Int }

pub fn pack_list(lines: [PlannedLine], part: Part) -> List<Entry> {
  claim every planned in lines {
    if amount_in(planned.quantities, part) > 0 {
      result.any(
        entry => entry.line.key == planned.line.key
          and entry.quantity == amount_in(planned.quantities, part)
      )
    }
  }

  claim result.size == lines.count(planned => amount_in(planned.quantities, part) > 0)

  var entries = List<Entry>()
  for planned in lines {
    quantity = amount_in(planned.quantities, part)
    if quantity > 0 { entries.push(Entry { line: planned.line, quantity }) }
  }

  entries
}

// The products that a hospital has, but that its new pack won't hold.
pub fn shelf_only(lines: [PlannedLine], side: Side) -> List<Text> {
  stocked = lines.filter(planned => planned.line.is_stocked_at(side))
  stocked
    .filter(planned => planned.quantities.packed.at(side) == 0)
    .map(planned => planned.line.name)
}

// The name of the paired product that gives way to this line's, unless that's the same name.
pub fn replaced_by(line: Line) -> Text? {
  Side.all
    .filter_map(side => line.demand.at(side).product?.name)
    .first_where(name => name != line.name)
}

pub fn title_of(part: Part, study: Study) -> Text {
  match part {
    :core => "Shared core"
    :addition(side) => "Added for {study.hospitals.at(side).name}"
  }
}

pub fn lists_as_csv(study: Study, lines: [PlannedLine]) -> Text {
  var sheet = csv.Writer.for_people(',')
  sheet.write_row(["List", "Product", "Quantity", "Price each", "Required", "Replaces"])
  for part in all_parts {
    for entry in pack_list(lines, part) {
      line = entry.line
      required = if line.most_required() > 0 { "{line.most_required()}" } else { "" }
      sheet.write_row([
        title_of(part, study),
        line.name,
        "{entry.quantity}",
        "{line.price}",
        required,
        replaced_by(line) else "",
      ])
    }
  }

  // Without this mark, Excel misreads accents.
  "\u{feff}{sheet.take_text()}"
}
