// A roof with its pieces. Only this module can make one, so every layout could really be built.
import json { Json }
import ./circuit { Wiring }
import ./grid { Cell }
import ./piece { Panel, Piece }
import ./roof { Roof }

pub type Layout {
  pub readonly site: Roof,
  pub readonly wiring: Wiring = circuit.by_area,
  pub readonly pieces: List<Piece>,
}
  claim every each in @pieces { belongs(each, @site) },
    "panels, chimneys and vents have to be on the roof, and trees off it"
  // allow(slow-guard): the largest roof holds about 1,400 panels.
  claim every second in 0..@pieces.size {
    every first in 0..second { not collide(@pieces[first], @pieces[second], @site) }
  },
    "two pieces overlap"

pub Layout is Equal
pub Layout is Json { is_saved = true }

pub table Refusal | message: Str {
  off_roof        | "It has to be wholly on the roof."
  tree_on_roof    | "A tree has to stand off the roof."
  overlap         | "Something else is in the way."
  strands_pieces  | "That size would leave a piece off the roof, or a tree on it."
  pitch_off_roof  | "At that pitch, a chimney or a vent would reach off the roof."
  pitch_overlap   | "At that pitch, a chimney or a vent would overlap another piece."
}

fn belongs(candidate: Piece, site: Roof) -> Bool {
  if candidate.is_tree() {
    not site.area().overlaps(candidate.footprint(site))
  } else {
    site.area().encloses(candidate.footprint(site))
  }
}

fn collide(first: Piece, second: Piece, site: Roof) -> Bool {
  first.footprint(site).overlaps(second.footprint(site))
}

pub fn Layout.new(site: Roof) -> Layout { Layout { site, pieces: [] } }

pub fn Layout.wired(self, wiring: Wiring) -> Layout {
  claim result.wiring == wiring and result.site == @site and result.pieces == @pieces

  Layout { ..self, wiring }
}

// Says why the piece can't stand where it is. The piece that it's `replacing` isn't in its way.
pub fn Layout.refusal(self, candidate: Piece, replacing: Size? = none) -> Refusal? {
  claim (result is none)
    == (belongs(candidate, @site) and every index in 0..@pieces.size {
      index == replacing or not collide(@pieces[index], candidate, @site)
    })

  if not belongs(candidate, @site) {
    return if candidate.is_tree() { :tree_on_roof } else { :off_roof }
  }

  for index, other in @pieces {
    if index != replacing and collide(other, candidate, @site) { return :overlap }
  }

  none
}

pub fn Layout.adding(self, added: Piece) -> Layout {
  claim succeeds == (@refusal(added) is none)
  claim if succeeds { result.site == @site and result.pieces == @pieces + [added] }
  claim if succeeds { result.wiring == @wiring }

  if @refusal(added) is some(reason) { fail reason }
  Layout { ..self, pieces: @pieces + [added] }
}

pub fn Layout.replacing(self, index: Size, replacement: Piece) -> Layout {
  claim succeeds == (@refusal(replacement, replacing: index) is none)
  claim if succeeds {
    result.site == @site
      and result.wiring == @wiring
      and result.pieces == @pieces[..index] + [replacement] + @pieces[index + 1..]
  }

  if @refusal(replacement, replacing: index) is some(reason) { fail reason }
  var pieces = copy @pieces
  pieces[index] = replacement
  Layout { ..self, pieces }
}

pub fn Layout.without(self, index: Size) -> Layout {
  claim result.site == @site and result.pieces == @pieces[..index] + @pieces[index + 1..]
  claim result.wiring == @wiring

  var pieces = @pieces
  _ = pieces.remove(index)
  Layout { ..self, pieces }
}

// A chimney or a vent keeps its depth, so at another pitch it may need more cells or fewer.
pub fn Layout.on_roof(self, site: Roof) -> Layout {
  spec kept = @pieces_for(site)
  claim succeeds
    == (every each in kept { belongs(each, site) } and every second in 0..kept.size {
      every first in 0..second { not collide(kept[first], kept[second], site) }
    })

  claim if succeeds { result.site == site and result.pieces.size == @pieces.size }
  claim if succeeds { result.wiring == @wiring }
  claim if succeeds and site.pitch == @site.pitch { result.pieces == @pieces }
  claim if succeeds {
    every index, each in @pieces { is_kept(each, @site, result.pieces[index], site) }
  }

  pieces = @pieces_for(site)
  if not pieces.all(each => belongs(each, site)) {
    is_size_fine = @pieces.all(each => belongs(each, Roof { ..site, pitch: @site.pitch }))
    fail if is_size_fine { Refusal.pitch_off_roof } else { Refusal.strands_pieces }
  }

  for index, each in pieces {
    if pieces[..index].any(earlier => collide(earlier, each, site)) { fail Refusal.pitch_overlap }
  }

  Layout { ..self, site, pieces }
}

// Whether a piece has the same corner on the new roof, and the same sizes in its form.
spec fn is_kept(before: Piece, old_site: Roof, after: Piece, new_site: Roof) -> Bool {
  if before.is_panel() or before.is_tree() { return after == before }
  after.at == before.at
    and (before.shape, after.shape) is (:obstacle(was), :obstacle(now))
    and (now.kind, now.height, now.width) == (was.kind, was.height, was.width)
    and now.level_depth(new_site) == was.level_depth(old_site)
}

fn Layout.pieces_for(self, site: Roof) -> List<Piece> {
  if site.pitch == @site.pitch { @pieces } else { @pieces.map(each => each.leveled(@site)) }
}

pub fn Layout.panels(self) -> List<Panel> {
  // It has every panel, in the order that they were placed.
  claim result.size == @pieces.count(each => each.shape is :panel(_))
  claim every index, each in @pieces {
    if each.shape is :panel(orientation) {
      result.get(@pieces[..index].count(earlier => earlier.shape is :panel(_)))
        == Panel { at: each.at, orientation, string: each.string }
    }
  }

  @pieces.filter_map(each => {
    if each.shape is :panel(orientation) {
      Panel { at: each.at, orientation, string: each.string }
    } else {
      none
    }
  })
}

pub proof fn obstacle_leaves_the_panels(plan: Layout, index: Size) {
  require index < plan.pieces.size, not plan.pieces[index].is_panel()
  claim plan.without(index).panels() == plan.panels()
}

// Returns the piece that the plan shows on a cell. Crowns are left out over the roof, where they
// would hide it.
pub fn Layout.piece_on(self, cell: Cell) -> Size? {
  claim every index, each in @pieces {
    if each.footprint(@site).has(cell) { result == index }
  }

  claim if result is some(index) {
    index < @pieces.size
      and (@pieces[index].footprint(@site).has(cell)
        or (@pieces[index].is_tree() and not @site.area().has(cell)))
  }

  if @pieces.find_where(each => each.stands_on(@site, cell)) is some(index) { return index }
  if @site.area().has(cell) { none } else { @pieces.find_where(each => each.has_crown_over(cell)) }
}

// Returns a piece's position in `panels`, or none if it's an obstacle.
pub fn Layout.panel_index(self, index: Size) -> Size? {
  claim match @pieces[index].shape {
    :panel(orientation) => result is some(number)
      and @panels().get(number)
        == Panel { at: @pieces[index].at, orientation, string: @pieces[index].string }
    :obstacle(_) => result is none
  }

  if @pieces[index].is_panel() { @pieces[..index].count(each => each.is_panel()) } else { none }
}

// So whatever is drawn for a cell's piece goes with the figures of the panel on that cell.
pub proof fn panel_is_found_on_its_cells(plan: Layout, number: Size, cell: Cell) {
  require plan.panels().get(number) is some(panel) and panel.area().has(cell)
  claim plan.piece_on(cell) is some(index) and plan.panel_index(index) == number

  index = index_of_panel(plan.pieces, number)
  prove plan.pieces[index].footprint(plan.site).has(cell)
}

spec fn index_of_panel(pieces: [Piece], number: Int) -> Int {
  claim if 0 <= number < pieces.count(each => each.is_panel()) {
    0 <= result < pieces.size
      and pieces[result].is_panel()
      and pieces[..result].count(each => each.is_panel()) == number
  }

  if pieces.size == 0 { return 0 }
  earlier = pieces[..pieces.size - 1]
  if number < earlier.count(each => each.is_panel()) {
    index_of_panel(earlier, number)
  } else {
    earlier.size
  }
}

// The rule in the installer's terms, which doesn't rely on `belongs` or `collide` being right.
pub proof fn panels_have_the_roof_to_themselves(
  plan: Layout,
  panel: Size,
  other: Size,
  cell: Cell,
) {
  require panel < plan.pieces.size, other < plan.pieces.size
  require plan.pieces[panel].is_panel(), plan.pieces[panel].footprint(plan.site).has(cell)
  claim cell.x >= 0 and (cell.x + 1) * 25 <= plan.site.width.units
  claim cell.y >= 0 and (cell.y + 1) * 25 <= plan.site.length.units
  claim if other != panel { not plan.pieces[other].footprint(plan.site).has(cell) }
}
