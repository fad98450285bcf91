// The command. It has nothing to run until a day can be read and planned.

fn main() {}
