// Keeps the open roost and the page's address in step, so that links and Back work.
import router
import storage
import widgets/toasts
import ./catalog { RoostId, find_roost, first_roost }

live last_opened = storage.slot("last-opened", Text(""))

live named_roost = find_roost(router.query("roost") else "")

// An address that names no roost means the one that was open last time.
pub live wanted_roost = @named_roost else find_roost(@last_opened.value) else first_roost

pub fn link_to(id: RoostId) -> Href { "?roost={id.slug()}" }

task settle_address {
  restart on router.url

  id = @wanted_roost
  if @named_roost is none {
    if router.query("roost") is not none {
      toasts.show("That link doesn’t lead to a roost, so here is {id.title()}.", kind: :warning)
    }

    router.replace(link_to(id))
  }

  @last_opened.set(id.slug())
}
