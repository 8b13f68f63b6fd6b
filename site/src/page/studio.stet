// The page's state.
import ../examples/examples { Example }

pub var lines = Example.dunes.lines()

pub fn open_example(example: Example) { @lines = example.lines() }
