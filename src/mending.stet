// The walk over a document.

part of salvage

type Outcome = intact | failed(Problem)

fn mend(schema: Schema, value: Tree) -> Outcome {
  match schema.shape {
    :simple(kind) => if kind.accepts(value) { :intact } else { mismatch(kind.description()) }
  }
}

fn mismatch(take description: Text) -> Outcome {
  :failed(Problem { reason: :expected(description) })
}
