// Words the results: a summary for people, and a table with a row for every photograph.
import csv
import unicode
import ./fates { Fate }
import ./ledger { Id }
import ./links { Obstacle, WeakLink }
import ./planner { Planner }
import ./survey { Survey }
import ./tool

pub data Report { summary: Text, photographs_csv: Text, model_count: Size }

pub fn write(site: Survey, plan: Planner) -> Report {
  proved require identical(site, plan.site)

  all_fates = plan.fates(site)
  models = rank_models(plan, all_fates)
  sections: List<Text> = [
    if plan.is_finished { "" } else { "The run was stopped before it finished.\n" },
    totals(site, all_fates, models.size),
    model_table(plan, models),
    link_table(site, links.find(site, plan, all_fates), models),
    left_out(all_fates),
  ]
  Report {
    summary: sections.filter(section => not section.is_empty()).join("\n"),
    photographs_csv: photograph_table(site, all_fates, models),
    model_count: models.size,
  }
}

// The pieces that are some photograph's home, largest first. Any other adds nothing to these.
fn rank_models(plan: Planner, all_fates: [Fate]) -> Set<Id> {
  homes = Set.of(all_fates.filter_map(fate => if fate is :placed(id) { id } else { none }))
  Set.of(homes.keys().sorted_by(id => -plan.size_of(id)))
}

fn model_number(models: Set<Id>, id: Id) -> Int {
  1 + (models.position(id) else panic("every home is ranked"))
}

fn totals(site: Survey, all_fates: [Fate], model_count: Size) -> Text {
  placed = all_fates.count(fate => fate is :placed(_))
  photos = site.size().with_noun("photograph", "photographs")
  var text =
    "Placed {placed.with_commas()} of {photos} in {model_count.with_noun("model", "models")}.\n"
  if site.overlaps_across_stages > 0 {
    ignored = site.overlaps_across_stages.with_noun("overlap", "overlaps")
    text.add("Ignored {ignored} between different stages.\n")
  }

  text
}

fn model_table(plan: Planner, models: Set<Id>) -> Text {
  if models.is_empty() { return "" }
  var rows: List<List<Text>> = [["Model", "Stage", "Photographs", "Folder"]]
  for id in models {
    piece = plan.record.pieces[id]
    rows.push([
      "{model_number(models, id)}",
      piece.stage,
      "{piece.photos.size}",
      tool.model_folder(id),
    ])
  }

  unicode.format_table(rows, [:right, :left, :right])
}

fn link_table(site: Survey, weak_links: [WeakLink], models: Set<Id>) -> Text {
  if weak_links.is_empty() { return "" }
  var rows: List<List<Text>> = [["Weak link", "Shared", "Near", "Why they aren't joined"]]
  for link in weak_links.sorted_by(link => model_numbers(models, link)) {
    (first, second) = model_numbers(models, link)
    rows.push([
      "{first} and {second}",
      "{link.shared}",
      site.name(link.near),
      describe(link.obstacle),
    ])
  }

  unicode.format_table(rows, [:left, :right])
}

fn model_numbers(models: Set<Id>, link: WeakLink) -> (Int, Int) {
  (a, b) = (model_number(models, link.models.0), model_number(models, link.models.1))
  (min(a, b), max(a, b))
}

fn describe(obstacle: Obstacle) -> Text {
  match obstacle {
    :too_large => "the join wouldn't fit in the memory limit"
    :joins_failed(count, last) =>
      "{count.with_noun("join", "joins")} failed, and in job {last.job} {last.setback.description}"
    :too_few_shared => "they share too few placed photographs"
    :given_up => "both have failed too many other joins"
    :only_through_left_out => "the photographs between them were left out"
    :not_reached => "the run stopped before their join"
  }
}

fn left_out(all_fates: [Fate]) -> Text {
  var counts = Map<Text, Int>()
  for fate in all_fates {
    if fate is :left_out(reason) { counts.increment(reason.description()) }
  }

  if counts.is_empty() { return "" }
  var rows: List<List<Text>> = [["Left out", "Reason"]]
  for reason, count in counts { rows.push(["{count}", reason]) }
  unicode.format_table(rows, [:right])
}

fn photograph_table(site: Survey, all_fates: [Fate], models: Set<Id>) -> Text {
  var sheet = csv.Writer.for_people(',', line_ending: :lf)
  sheet.write_row(["photo", "stage", "status", "model", "reason", "job"])
  for photo, fate in all_fates {
    sheet.write_cell(site.name(photo))
    sheet.write_cell(site.stages[photo])
    cells: List<Text> = match fate {
      :placed(id) => ["placed", "{model_number(models, id)}", "", "{id}"]
      :left_out(reason) => [
        "left out",
        "",
        reason.description(),
        reason.job().map(id => "{id}") else "",
      ]
    }

    for cell in cells { sheet.write_cell(cell) }
    sheet.end_row()
  }

  // Without a byte-order mark, Excel misreads any name that isn't ASCII.
  text = sheet.take_text()
  if text.is_ascii() { text } else { "\u{feff}{text}" }
}
