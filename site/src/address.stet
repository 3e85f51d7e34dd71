// Which slab is being played, as the page's address says.
import router
import ./progress
import ./rules/recipes { SlabNumber }

// An address that names no slab goes on with the one that was last worked on.
var resumed = progress.latest
live named = SlabNumber.of(router.query("slab")?.to_int() else 0)
pub live number: SlabNumber = @named else @resumed

// The address is what someone would send to a friend, so it has to say which slab this is.
task name_resumed_slab {
  run while @named is none

  router.replace("?slab={@resumed}")
}
