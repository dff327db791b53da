// The moving highlight. It works as a device does, and knows nothing of routes or counts.
import ./layout { Group, Layout }
import ./steps { Passes }

// `passes_left` includes the one that's under way.
pub type Highlight = group(Size) | word(group: Size, place: Size, passes_left: Passes)

pub type Scanner {
  pub readonly layout: Layout,
  pub readonly passes: Passes,
  pub readonly highlight: Highlight = :group(0),
}
  claim match @highlight {
    :group(group) => group < @layout.groups.size
    :word(group, place, _) =>
      group < @layout.groups.size and place < @layout.groups[group].squares.size
  }

pub fn Scanner.new(layout: Layout, passes: Passes) -> Scanner { Scanner { layout, passes } }

// The group that the highlight is on, or is inside.
pub fn Scanner.group(self) -> read Group {
  match @highlight {
    :group(group) | :word(group, _, _) => @layout.groups[group]
  }
}

// The squares that are lit.
pub fn Scanner.lit(self) -> List<Int> {
  match @highlight {
    :group(group) => @layout.groups[group].squares
    :word(group, place, _) => [@layout.groups[group].squares[place]]
  }
}

// After the last group, or the last word of a group's last pass, the highlight goes back to the
// first group. So a child who has chosen the wrong group only has to wait.
pub fn Scanner.move_on(edit self) {
  @highlight = match @highlight {
    :group(group) if group + 1 < @layout.groups.size => :group(group + 1)
    :word(group, place, passes_left) if place + 1 < @layout.groups[group].squares.size =>
      :word(group, place + 1, passes_left)
    :word(group, _, :twice) => :word(group, 0, :once)
    else => :group(0)
  }
}

// Returns the square that was chosen, or none if the press only opened a group.
pub fn Scanner.press(edit self) -> Int? {
  // A press never says a word that wasn't lit.
  claim if result is some(square) { (old self).lit() == [square] }

  if @highlight is :group(group) and @layout.groups[group].squares.size > 1 {
    @highlight = :word(group, 0, @passes)
    return none
  }

  square = @lit()[0]
  @highlight = :group(0)
  square
}
