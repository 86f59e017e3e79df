// Everything in the tank. It's all kept on the CPU, so the colony outlives a lost GPU.
import ./sea { Sea }

pub const step_seconds = 1.0 / 60.0

pub type World { width: Int, height: Int, seconds: F64 = 0.0 }

// The size is the picture's, in pixels.
pub fn World.new(width: Int, height: Int) -> World { World { width, height } }

pub fn World.resize(edit self, width: Int, height: Int) { (@width, @height) = (width, height) }

pub fn World.sea(self) -> Sea { Sea(@width, @height, @seconds) }

pub fn World.step(edit self) { @seconds += step_seconds }
