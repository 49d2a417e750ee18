// The terms that the claims about routes are written in. None of this is compiled.

part of site

pub spec fn Route.is_real(self, space: Namespace) -> Bool {
  space.is_spot(@root) and space.is_spot(@first)
}

// Whether a folder is there, and is inside the root if the walk began inside it.
pub spec fn Route.reaches(self, space: Namespace, folder: Spot) -> Bool {
  space.is_spot(folder) and if space.contains(@root, @first) { space.contains(@root, folder) }
}

pub spec fn Route.reaches_stop(self, space: Namespace, stop: Stop) -> Bool {
  @reaches(space, stop.folder)
    and stop.component.is_real(space)
    and if space.contains(@root, @first) { stop.component.is_inside(space, @root) }
}
