// The state of the interface.
import ./editor { Editor }

pub type Dialog = add_module

pub data App {
  title: Text,
  editor: Editor,
  dialog: Dialog? = none,
  // This is shown until the next key.
  notice: Text = "",
  // This stays until a save has worked.
  save_problem: Text? = none,
  // The catalog opens at the part that was added last, since a rail often has several alike.
  chosen_part: Size = 0,
}
