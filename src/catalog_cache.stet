// Keeps the catalog between requests, since making one reads every build and patch.
import error
import semaphore
import tasks
import server/http { Request }
import server/saved_state { Database }
import ./catalog { Catalog }
import ./state { database, State }

pub type Slot { catalog: Frozen<Catalog>? = none }

pub fn Slot.new() -> Slot { Slot {} }

pub fn Slot.get(self) -> Frozen<Catalog>? { @catalog }

pub fn Slot.put(edit self, take catalog: Frozen<Catalog>) { @catalog = catalog }

pub locked port Latest = Slot { get, put }

// Its one permit is held to make a catalog, so that the requests that follow a change share one.
pub locked port CatalogTurn = semaphore.Semaphore

// Returns a catalog that has every change that was saved before this call.
pub fn current(request: Request) -> Frozen<Catalog> {
  // It's either as new as the State was during this call, or has just been made.
  claim if succeeds {
    (any Database<State>.state(_) returned state { result.source.revision >= state.revision })
      or (last Database<State>.read<Frozen<Catalog>>(_, _, _) returned fresh
        and identical(result, fresh))
  }

  // Later changes don't count, or during a run of uploads each request would make its own in turn.
  revision = database.state().revision
  if cached_since(revision) is some(catalog) { return catalog }

  semaphore.with_permit(
    CatalogTurn,
    () => cached_since(revision) else make_catalog(request),
  ) catch tasks.CancelReason(_) {
    fail error.stopped("the wait for a new catalog was canceled")
  }
}

fn cached_since(revision: Int) -> Frozen<Catalog>? {
  catalog = try Latest.get()
  if catalog.revision >= revision { catalog } else { none }
}

fn make_catalog(request: Request) -> Frozen<Catalog> {
  fresh = database.read(request, state => {
    claim identical(result.source, state)

    Frozen.of(Catalog.of(state))
  })

  Latest.put(fresh)
  fresh
}
