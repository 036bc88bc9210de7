// Lets a test's threads write down what happens to them, in one list.

pub port Ledger<E: Owned + Copy> {
  add(take entry: E)
  all() -> List<E>
}

pub locked type Entries<E: Owned + Copy> { pub entries: List<E> = [] }

pub Entries<E> is Ledger<E> {
  fn add(edit self, take entry: E) { @entries.push(entry) }
  fn all(self) -> List<E> { @entries }
}
