// What the player has in hand: nothing, the chalk or one template. Nothing here is saved.
import ./rules/source { Source }
import ./rules/trail { Trail }

// `draft` is where the template is while it's being moved. That doesn't count until it's put down.
type Holding = nothing | chalk | template(source: Source, draft: Trail?)

var holding = Holding.nothing

pub live holds_chalk = @holding is :chalk
pub live source: Source? = if @holding is :template(from, _) { some(from) } else { none }
pub live draft: Trail? = if @holding is :template(_, moved) { moved } else { none }

pub fn take_chalk() { @holding = :chalk }

pub fn put_chalk_down() {
  if @holds_chalk { @holding = :nothing }
}

// Takes a template as it lies, and drops any draft. With none, it leaves the chalk in hand.
pub fn hold(template: Source?) {
  if template is some(from) {
    @holding = :template(from, none)
  } else if not @holds_chalk {
    @holding = :nothing
  }
}

pub fn choose(index: Int) { hold(Source.slab(index)) }
pub fn take_from_tray(trail: Trail) { @holding = :template(:tray, trail) }
pub fn let_go() { hold(none) }

pub fn move_to(trail: Trail) { @holding = :template(@source else return, trail) }
pub fn put_back() { hold(@source) }
