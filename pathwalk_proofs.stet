// The terms that the claims about a tree and its walks are written in. None of this is compiled.

part of pathwalk

// Whether climbing from a place, through its folders and mount points, reaches what shows at
// `root`.
pub spec fn Tree.contains(self, root: Place, place: Place) -> Bool { @namespace.holds(root, place) }

pub spec fn Tree.has_dropped(self, volume: Volume) -> Bool {
  volume.generation < @namespace.volumes.generation_of(volume.id)
}

spec fn Tree.only_looked(self, before: Tree) -> Bool {
  @cache.stage(@namespace).only_looked(before.cache.stage(before.namespace))
}

// Whether both of a component's places are inside `root`.
pub spec fn Tree.shows_only(self, root: Place, component: Component) -> Bool {
  @contains(root, component.folder)
    and if component.in_link is some(in_link) { @contains(root, in_link.link) }
}

// Whether a place is inside `root`, if there is one.
pub spec fn Tree.may_show(self, root: Place?, place: Place) -> Bool {
  if root is some(root_place) { @contains(root_place, place) }
}

// The same of every place in an error.
pub spec fn Tree.may_tell(self, root: Place?, error: WalkError) -> Bool {
  if root is some(root_place) and error.component is some(component) {
    @shows_only(root_place, component)
  }
}

// Whether a place is what the plain walk in tree/plain_walk.stet finds. This and the next say
// nothing once a directory block has given a wrong answer, which only tests rule out.
spec fn Tree.is_plain_answer(self, question: Question, place: Place) -> Bool {
  if @cache.ledger().is_honored {
    question.end(@namespace, @cache.ledger().names) is :found(found)
      and @namespace.is_place_of(place, found.folder.mount, found.node)
  }
}

spec fn Tree.is_plain_error(self, question: Question, error: WalkError) -> Bool {
  if @cache.ledger().is_honored {
    match question.end(@namespace, @cache.ledger().names) {
      :found(_) => false
      :halted(halt) => @tells(error, halt)
      :refused => error.component is none
    }
  }
}

// Whether an error has the problem, and exactly the component, that a plain walk halted at.
spec fn Tree.tells(self, error: WalkError, halt: Halt) -> Bool {
  error.problem == halt.problem
    and error.component is some(component)
    and component.name == halt.name
    and component.offset == halt.path_offset
    and @namespace.is_place_of(component.folder, halt.folder.mount, halt.folder.node())
    and if halt.link is some(link) {
      component.in_link is some(in_link)
        and in_link.offset == halt.at
        and @namespace.is_place_of(in_link.link, link.folder.mount, link.node)
    } else {
      component.in_link is none
    }
}

// Whether a walk for this question ended so, inside its root, and left this trail.
spec fn Tree.is_outcome_of(self, question: Question, outcome: Outcome, trail: Trail) -> Bool {
  ledger = @cache.ledger()
  outcome.is_real(@namespace, question.path)
    and (if question.root is some(root_place) {
      root_place.is_folder() and @namespace.contains(question.root_in(@namespace), outcome.folder())
    })
    and is_traced(@namespace, ledger, question, trail, outcome.folder())
    and if ledger.is_honored {
      outcome.is_like(question.end(@namespace, ledger.names), @namespace, question.path)
    }
}

// The folder that a walk ended in.
spec fn Outcome.folder(self) -> Spot {
  match self {
    :found(found) => found.folder
    :stopped(stop) => stop.folder
  }
}

// Whether what a walk ended at is there.
spec fn Outcome.is_real(self, space: Namespace, path: [u8]) -> Bool {
  match self {
    :found(found) => found.is_real(space)
    :stopped(stop) => stop.is_real(space, path)
  }
}

// Whether a walk has ended as the plain one did.
spec fn Outcome.is_like(self, end: End, space: Namespace, path: [u8]) -> Bool {
  match self {
    :found(found) => end == :found(found)
    :stopped(stop) => end is :halted(halt) and stop.is_like(halt, space, path)
  }
}
