// Keeps a torch's actions where only `run` can call them. A claim can't name the calls of a stored
// function, so the claims name the calls of `run`, and no other module may have a way around it.

// It's generic so that it has no way to make up or alter an outcome.
pub type Actions<R: Owned> { items: List<later fn() -> R> }

pub fn Actions.new() -> Actions<R> { Actions { items: [] } }

pub fn Actions.push(edit self, take action: later fn() -> R) { @items.push(action) }

pub fn Actions.size(self) -> Size { @items.size }

pub fn Actions.run(self, index: Size) -> R uses tasks {
  proved require index < @size()

  @items[index]()
}

pub spec fn Actions.all(self) -> [later fn() -> R] { @items }
