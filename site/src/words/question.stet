// What's asked before a change that needs a yes.

// `accept` is the label of the button that agrees.
pub data Question { title: Text, detail: Text, accept: Text, is_destructive: Bool }
