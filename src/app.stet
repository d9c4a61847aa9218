// What the painter is working on. This module knows nothing about the screen.
import ./tile { Tile }

pub type App { pub readonly tile: Tile }

pub fn App.new() -> App { App { tile: Tile.of("╭╮ ╰╯") } }
