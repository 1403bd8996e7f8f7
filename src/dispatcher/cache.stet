// While a slow machine is idle, every queued view is weighed in every round. So a round keeps the
// answers that many views ask for. Nothing here changes a decision.
//
// A round takes no time and hears no status, so only two things make an answer stale:
//
// - A view is placed. That changes the roster, on which they all depend (`note_placement`).
// - A view that would copy joins a waitlist. That changes the shortfalls of the files that it
//   brings, and the homes of the views that need them (`note_gains`).
part of dispatcher

// `shortfalls` goes by a file's number, since it's read for every file of every view.
type Cache {
  free_in: Map<MachineId, Estimate> = Map(),
  guarded_copies: Map<MachineId, Set<Asset>> = Map(),
  shortfalls: List<Shortfall?> = [],
  readiness: Map<ViewId, Readiness> = Map(),
}

// A view's homes, and the bytes that each machine still lacks to become one. Both are empty if one
// of its files isn't within reach.
type Readiness { homes: List<Prospect>, lacking: List<Size> }

fn Cache.note_placement(edit self) { self = Cache {} }

// A view in this batch of the peer's waitlist is to bring these files. The homes are brought up to
// date, since working them out again would take every file of every view that shares one.
fn Cache.note_gains(edit self, dispatcher: Dispatcher, peer: Peer, gains: [Asset], batch: Size) {
  for asset in gains {
    if asset.number < @shortfalls.size { @shortfalls[asset.number] = none }

    bytes = peer.will_lack(asset)
    for user in dispatcher.users[asset.number] {
      edit readiness = @readiness.get(user) else continue
      if readiness.lacking.is_empty() { continue }
      readiness.lacking[Int(peer.id)] -= bytes
      if readiness.lacking[Int(peer.id)] == 0 {
        readiness.homes += dispatcher.homes(user, [nothing_to_copy(peer.id, batch)])
      }
    }
  }
}

fn Round.free_in(edit self, dispatcher: Dispatcher, id: MachineId, now: Duration) -> Estimate {
  @cache.free_in.get_or_insert_by(id, () => dispatcher.roster.free_in(id, now))
}

fn Round.guarded_copies(
  edit self,
  dispatcher: Dispatcher,
  id: MachineId,
  now: Duration,
) -> edit Set<Asset> {
  @cache.guarded_copies.get_or_insert_by(id, () => dispatcher.guarded_copies(id, now))
}

fn Round.shortfall(edit self, dispatcher: Dispatcher, asset: Asset) -> edit Shortfall {
  if @cache.shortfalls.is_empty() {
    @cache.shortfalls.grow_to(dispatcher.plan.file_names.size, none)
  }

  if @cache.shortfalls[asset.number] is none {
    @cache.shortfalls[asset.number] = dispatcher.shortfall(asset, edit self)
  }

  @cache.shortfalls[asset.number] else panic("it was just worked out")
}

fn Round.homes(edit self, dispatcher: Dispatcher, id: ViewId) -> edit List<Prospect> {
  if not @cache.readiness.has(id) {
    prospects = dispatcher.prospects(dispatcher.plan.view(id), edit self) else []
    @cache.readiness[id] = Readiness {
      homes: dispatcher.homes(id, prospects),
      lacking: prospects.map(prospect => prospect.offer.bytes),
    }
  }

  @cache.readiness[id].homes
}
