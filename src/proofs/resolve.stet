// The terms in which a Resolver's methods say how far the work has got.
part of resolve

spec fn Resolver.is_defined(self, object: Object) -> Bool {
  @files.objects.get(object.id) == object
}

// If it isn't readable, there has been a fault.
spec fn Resolver.has_checked(self, object: Object) -> Bool {
  not @faults.is_empty() or is_readable(@files.objects, object)
}

spec fn Resolver.has_checked_all(self, kinds: [Kind]) -> Bool {
  every _, object in @files.objects {
    if kinds.has(object.kind) { @has_checked(object) }
  }
}

spec fn Resolver.has_end(self, owner: Text, at: Size) -> Bool {
  @terminals.get(owner) is some(terminals) and any terminal in terminals { terminal.end == :at(at) }
}

// The ends that have been gathered for this equipment are those that the files give it.
spec fn Resolver.has_ends_of(self, owner: Text) -> Bool {
  every at, point in @points {
    @has_end(owner, at) == has_terminal(@files.objects, owner, point.id)
  }
}
