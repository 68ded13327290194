// Draws drawers, and the names in them.
import unicode
import extra/term_ui as ui
import extra/tui { Frame, Run, Style }
import ./catalog { Catalog }
import ./direction
import ./scrolling
import ./shorten { Shortener }

// Across a drawer there's an edge, a margin, the room for names, a scrollbar and another edge.
const edge_width = 1
const margin = " "
const scrollbar_width = 1

const mark_width = 2  // of a bullet or a mark, and the space after it

// A narrower terminal never shortens names.
const min_columns_to_shorten = 80

// On that terminal, two drawers abreast have columns of just the width that shorten.stet counts on.
const narrowest_room = Room.between_edges(min_columns_to_shorten / 2 - 2 * edge_width, 1)
claim Grid.in_two(0, narrowest_room.width, 1).name_width() == shorten.narrowest_column

// One drawer on the screen. It scrolls back to its top when its `id` changes.
pub data Front { id: Text, label: Text, style: Style, items: List<Size> }

fn Front.name(self, at: Int, catalog: Catalog) -> Str { catalog.entries[@items[at]].name }

// What a drawer has for its names.
data Room { width: Size, height: Size }

fn Room.between_edges(columns: Size, rows: Size) -> Room {
  Room { width: max(columns - margin.size - scrollbar_width, 0), height: rows }
}

// Returns how many rows a name takes after its bullet or mark.
fn Room.wrapped_rows(self, name: Str) -> Size {
  tui.wrap([Run { text: name }], max(@width - mark_width, 1)).size
}

// Where the names go in a drawer. They read downward if they all fit. Otherwise they read across,
// so that scrolling goes through them in order.
data Grid { columns: Size, rows: Size, cell_width: Size, reads_down: Bool }

fn Grid.new(count: Size, widest_name: Size, width: Size, height: Size) -> Grid {
  claim result.columns * result.rows >= count
  claim every position in 0..count { 0 <= result.row_of(position) < result.rows }
  claim result.columns == 1 or result.cell_width > widest_name
  claim result.columns * result.cell_width <= width + 1

  most_columns = max((width + 1) / (widest_name + 1), 1)
  reads_down = count <= most_columns * height
  columns = if reads_down and count > 0 { count.ceil_div(height) } else { most_columns }
  Grid { columns, rows: count.ceil_div(columns), cell_width: (width + 1) / columns, reads_down }
}

// Two columns, for names that are shortened to fit them.
fn Grid.in_two(count: Size, width: Size, height: Size) -> Grid {
  claim result.columns == 2 and result.columns * result.rows >= count
  claim every position in 0..count { 0 <= result.row_of(position) < result.rows }
  claim width <= 2 * result.cell_width <= width + 1
  claim result.reads_down == (result.rows <= height)

  rows = count.ceil_div(2)
  Grid { columns: 2, rows, cell_width: (width + 1) / 2, reads_down: rows <= height }
}

// Each cell begins with a margin.
fn Grid.name_width(self) -> Int { @cell_width - margin.size }

spec fn Grid.row_of(self, position: Int) -> Int {
  if @reads_down { position % max(@rows, 1) } else { position / max(@columns, 1) }
}

spec fn Grid.column_of(self, position: Int) -> Int {
  if @reads_down { position / max(@rows, 1) } else { position % max(@columns, 1) }
}

// Returns the positions, among `count` names, of those in this row.
fn Grid.positions(self, row: Size, count: Size) -> List<Int> {
  claim every position in result { 0 <= position < count }
  claim if row < @rows and count <= @columns * @rows {
    every position in 0..count { result.has(position) == (@row_of(position) == row) }
  }

  cells = List.filled_by(@columns, column => {
    if @reads_down { column * @rows + row } else { row * @columns + column }
  })

  prove if row < @rows and count <= @columns * @rows {
    every position in 0..count {
      if @row_of(position) == row {
        0 <= @column_of(position) < @columns and cells[@column_of(position)] == position
      }
    }
  }

  cells.filter(position => position < count)
}

// Draws the drawers two abreast. The keys scroll them together. With no `shortener`, every name is
// whole.
pub fn show(catalog: Catalog, fronts: [Front], shortener: Frozen<Shortener>? = none) {
  lists = fronts.map(front => front.id)
  scrolling.with_arrows(lists)
  ui.with_size((width, height) => {
    allowed = if width >= min_columns_to_shorten { shortener } else { none }

    // A page is a row less than the shortest drawer has between its two edges.
    scrolling.with_page_keys(lists, max(height / fronts.size.ceil_div(2) - 3, 1))

    for pair in fronts.chunks(2) {
      ui.row(height: :fill, () => {
        for front in pair { drawer(front, room => names(catalog, front, room, allowed)) }
      })
    }
  })
}

// Draws one drawer, with the name at position `mark` marked and in view. When a key asks to move
// the mark, it calls `move_mark` with the distance.
pub fn show_marked(catalog: Catalog, front: Front, mark: Size, move_mark: fn(Int)) {
  drawer(front, room => ui.row(height: :fill, () => {
    ui.label(margin)
    ui.column(width: :fill, () => marked_names(catalog, front, room, mark, move_mark))
  }))
}

fn marked_names(catalog: Catalog, front: Front, room: Room, mark: Size, move_mark: fn(Int)) {
  count = front.items.size
  widest = catalog.widest_name + mark_width
  wraps = widest > room.width

  // The grid is used only if nothing scrolls, so it has the scrollbar's column too.
  grid = Grid.new(count, widest, room.width + scrollbar_width, room.height)
  all_fit = grid.reads_down and not wraps

  scrolling.track_scrollbar(front.id)
  for (arrow, page, step) in [(tui.Key.down, tui.Key.page_down, 1), (:up, :page_up, -1)] {
    if ui.is_pressed(arrow) { move_mark(step) }
    if ui.is_pressed(page) {
      names_passed = if all_fit { count } else { page_size(catalog, front, mark, step, room) }
      move_mark(step * names_passed)
    }
  }

  // Names that don't all fit go in one column, so that the next one is always below the mark.
  if all_fit {
    for row in 0..grid.rows {
      ui.row(() => {
        for at in grid.positions(row, count) {
          ui.column(
            width: :fixed(grid.cell_width),
            () => marked_name(catalog, front, at, at == mark, wraps),
          )
        }
      })
    }
  } else {
    _ = ui.list(
      front.id,
      count,
      mark,
      takes_focus: false,
      at => marked_name(catalog, front, at, at == mark, wraps),
    )
  }
}

// Returns how many names beyond the mark fill all but one row, so that a page skips none unseen.
// It's at least one. `step` is 1 for those below it, and -1 for those above.
fn page_size(catalog: Catalog, front: Front, mark: Size, step: Int, room: Room) -> Int {
  var count = 0, rows = 0
  while front.items.get(mark + step * (count + 1)) is some(item) {
    rows += room.wrapped_rows(catalog.entries[item].name)
    if rows >= room.height { break }
    count += 1
  }

  max(count, 1)
}

fn marked_name(catalog: Catalog, front: Front, at: Size, is_marked: Bool, wraps: Bool) {
  bullet = Run { text: if is_marked { "►" } else if wraps { "•" } else { " " }, style: front.style }
  ui.row(() => direction.bulleted(bullet, front.name(at, catalog), Style { bold: is_marked }))
}

// Calls `inside` to fill the space between the edges. That includes the margin, since a
// right-to-left name has to be drawn together with the space before it.
fn drawer(front: Front, inside: fn(Room)) {
  ui.column(width: :fill, height: :fill, () => {
    plate = Run {
      text: " {front.label} ",
      style: Style { ..front.style, bold: true, reverse: true },
    }

    edge("╭", plate, "╮", front.style)
    ui.row(height: :fill, () => {
      side(front.style)
      ui.with_size((columns, rows) => inside(Room.between_edges(columns, rows)))
      side(front.style)
    })

    edge("╰", Run { text: "◖══════◗", style: front.style }, "╯", front.style)
  })
}

// The top or the bottom of a drawer, with a label or a handle in the middle.
fn edge(left: Str, middle: Run, right: Str, style: Style) {
  ui.canvas(height: :fixed(1), (edit frame) => {
    frame.put(0, 0, "{left}{"─".repeat(max(frame.columns - 2, 0))}{right}", style)

    // A label that's too long keeps its start, which has the drawer's number.
    column = max((frame.columns - tui.display_width(middle.text)) / 2, 1)
    frame.put(column, 0, middle.text, middle.style)
  })
}

fn side(style: Style) {
  ui.canvas(width: :fixed(edge_width), (edit frame) => {
    for row in 0..frame.rows { frame.put(0, row, "│", style) }
  })
}

// How a drawer with no mark sets out its names.
type Layout =
  | whole(Grid)                         // each on one row, in as many columns as there's room for
  | wrapped                             // in one column, each after a bullet
  | shortened(Grid, Frozen<Shortener>)  // in two columns

fn Layout.new(
  catalog: Catalog,
  items: [Size],
  room: Room,
  shortener: Frozen<Shortener>?,
) -> Layout {
  halves = Grid.in_two(items.size, room.width, room.height)
  if shortener is some(allowed)
      and catalog.widest_name > halves.name_width()
      and not fits_one_column(catalog, items, room) {
    return :shortened(halves, allowed)
  }

  if catalog.widest_name > room.width { return :wrapped }
  :whole(Grid.new(items.size, catalog.widest_name, room.width, room.height))
}

// Whether all these names can be seen whole, one below another, without scrolling.
fn fits_one_column(catalog: Catalog, items: [Size], room: Room) -> Bool {
  if items.size > room.height { return false }
  catalog.widest_name <= room.width
    or items.sum(item => room.wrapped_rows(catalog.entries[item].name)) <= room.height
}

fn names(catalog: Catalog, front: Front, room: Room, shortener: Frozen<Shortener>?) {
  match Layout.new(catalog, front.items, room, shortener) {
    :whole(grid) => whole_names(catalog, front, grid)
    :wrapped => wrapped_names(catalog, front)
    :shortened(grid, allowed) => shortened_names(allowed, front, grid)
  }
}

fn whole_names(catalog: Catalog, front: Front, grid: Grid) {
  ui.scroll_list(front.id, grid.rows, takes_focus: false, row => {
    cells = grid.positions(row, front.items.size).map(at => {
      unicode.pad_end(direction.after(margin, front.name(at, catalog)), grid.cell_width)
    })

    ui.label(cells.join("").trim_end())
  })
}

fn wrapped_names(catalog: Catalog, front: Front) {
  ui.scroll_list(front.id, front.items.size, takes_focus: false, at => {
    wrapped_name(front.name(at, catalog), front.style)
  })
}

fn shortened_names(shortener: Shortener, front: Front, grid: Grid) {
  ui.scroll_list(front.id, grid.rows, takes_focus: false, row => ui.row(() => {
    for at in grid.positions(row, front.items.size) {
      name = shortener.name_within(front.items[at], grid.name_width())
      ui.column(width: :fixed(grid.cell_width), () => {
        if tui.display_width(name) <= grid.name_width() {
          ui.label(direction.after(margin, name))
        } else {
          wrapped_name(name, front.style)
        }
      })
    }
  }))
}

// The bullet shows where the name begins.
fn wrapped_name(name: Str, style: Style) {
  ui.row(() => {
    ui.label(margin)
    direction.bulleted(Run { text: "•", style }, name, Style {})
  })
}

test "a grid has a place for each name" (count: u8, widest: u8, width: u8, height: u8) {
  grid = Grid.new(count, widest, width, height)
  placed = List.filled_by(grid.rows, row => grid.positions(row, count)).flat_map(row => row)
  expect placed.sorted() == List.filled_by(count, position => position)
  expect grid.columns == 1 or grid.cell_width > widest
}
