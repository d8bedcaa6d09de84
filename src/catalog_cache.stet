// Keeps the catalog between requests, since making one reads every build and patch.
import server/http { Request }
import server/saved_state { Database }
import ./catalog { Catalog }
import ./state { database, State }

pub type Slot { catalog: Frozen<Catalog>? = none }

pub fn Slot.new() -> Slot { Slot {} }

pub fn Slot.get(self) -> Frozen<Catalog>? { @catalog }

pub fn Slot.put(edit self, take catalog: Frozen<Catalog>) { @catalog = catalog }

pub locked port Latest = Slot { get, put }

// Returns a catalog that has every change that was saved before this call.
pub fn current(request: Request) -> Frozen<Catalog> {
  // It's either of the State's latest revision, or has just been made.
  claim if succeeds {
    (last Database<State>.state(_) returned state and result.source.revision == state.revision)
      or (last Database<State>.read<Frozen<Catalog>>(_, _, _) returned fresh
        and identical(result, fresh))
  }

  if Latest.get() is some(catalog) and catalog.revision == database.state().revision {
    return catalog
  }

  fresh = database.read(request, state => Frozen.of(Catalog.of(state)))
  Latest.put(fresh)
  fresh
}
