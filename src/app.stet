// What the painter is working on, and what she can do to it.
import ./brush { Zoom }
import ./design { Design }
import ./wall { Wall }

const opening_design = Design.of("╯│╭─ ─╂╯· ─╯╭─ ╮·│╭", "A↑,B↑ B↓,A↓")

pub type App { pub readonly wall: Frozen<Wall>, pub readonly zoom: Zoom = :near }

pub fn App.new() -> App { App { wall: Frozen.of(Wall.new(opening_design)) } }

pub fn App.next_zoom(edit self) { @zoom = Zoom.all[(Int(@zoom) + 1) % Zoom.all.size] }
