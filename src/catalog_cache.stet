// Keeps the catalog between requests, since making one reads every build and patch.
import server/http { Request }
import ./catalog { Catalog }
import ./state { database }

pub type Slot { catalog: Frozen<Catalog>? = none }

pub fn Slot.new() -> Slot { Slot {} }

pub fn Slot.get(self, revision: Int) -> Frozen<Catalog>? {
  catalog = try @catalog
  if catalog.revision == revision { catalog } else { none }
}

pub fn Slot.put(edit self, take catalog: Frozen<Catalog>) { @catalog = catalog }

pub locked port Latest = Slot { get, put }

// Returns a catalog that has every change that was saved before this call.
pub fn current(request: Request) -> Frozen<Catalog> {
  if Latest.get(database.state().revision) is some(catalog) { return catalog }
  fresh = database.read(request, state => Frozen.of(Catalog.of(state)))
  Latest.put(fresh)
  fresh
}
