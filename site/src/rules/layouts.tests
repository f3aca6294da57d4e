// Layouts that the tests share.
import ./layout { Edit, Layout, Place }
import ./people { Person }

pub fn put(person: Person, x: i16, y: i16) -> Edit { :put(person, Place { x, y }) }

pub fn built(edits: [Edit]) -> Layout {
  var layout = Layout()
  for change in edits { layout.apply(change) catch e { panic("an edit was refused: {e}") } }
  layout
}

pub fn the_line() -> Layout {
  built([
    put(:ada, 0, 100), put(:ben, 0, -100), put(:cleo, 150, 0), :add_to_order(:ada),
    :add_to_order(:ben), :spare(:cleo),
  ])
}
