// A group's lasting name. Labels count up from 1. They have a type of their own so that they can't
// be mixed up with a run's arbitrary group numbers. Convert with Label(n) and Int(label).
pub type Label = distinct Int
