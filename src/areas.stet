// The controller addresses its inputs and its outputs separately, each from 0.0.

pub table Area | letter: Str {
  inputs       | "I"
  outputs      | "Q"
}
