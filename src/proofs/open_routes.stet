// Why remaining_parts is right. It marks parts in each scope, a link at a time. If every link from
// a mark has been followed, and every mark came by a link, the marks are the ends of the open
// routes.
part of removal

spec fn is_marked(marks: [List<Bool>], scope: Int, part: Int) -> Bool {
  marks.get(scope)?.get(part) == true
}

// The scope that a route has once it has entered a part, or none if the part is dropped.
spec fn scope_after(message: Message, scopes: Scopes, scope: Int, part: Int) -> Int? {
  field = field_at(message, part) else return scope
  if scopes.drops(scope, field) { none } else { scopes.scope_of(field) }
}

spec fn is_followed(
  message: Message,
  scopes: Scopes,
  marks: [List<Bool>],
  scope: Int,
  link: Link,
) -> Bool {
  if is_marked(marks, scope, link.from)
      and scope_after(message, scopes, scope, link.to) is some(next) {
    is_marked(marks, next, link.to)
  }
}

// Whether the header is marked, and the first `count` links have been followed.
spec fn is_closed(message: Message, scopes: Scopes, marks: [List<Bool>], count: Int) -> Bool {
  is_marked(marks, 0, 0) and count <= message.routes.links.size and every at in 0..count {
    every scope in 0..marks.size {
      is_followed(message, scopes, marks, scope, message.routes.links[at])
    }
  }
}

spec fn is_justified(message: Message, scopes: Scopes, marks: [List<Bool>]) -> Bool {
  every scope in 0..marks.size {
    every part in 0..marks[scope].size {
      if marks[scope][part] {
        (scope == 0 and part == 0) or any link in message.routes.links {
          link.to == part and any from in 0..marks.size {
            is_marked(marks, from, link.from) and scope_after(message, scopes, from, part) == scope
          }
        }
      }
    }
  }
}

spec fn is_reached_in(message: Message, scopes: Scopes, scope: Int, part: Int) -> Bool {
  any route: [Link] {
    is_open(route, message, scopes)
      and end_of(route) == part
      and scopes.scope_of(last_field(route, message)) == scope
  }
}

proof fn open_route_is_marked(
  message: Message,
  scopes: Scopes,
  marks: [List<Bool>],
  route: [Link],
) {
  require is_closed(message, scopes, marks, message.routes.links.size),
    is_open(route, message, scopes)
  claim is_marked(marks, scopes.scope_of(last_field(route, message)), end_of(route))
  decreases route.size

  if route.size > 0 {
    open_route_is_marked(message, scopes, marks, route[..route.size - 1])
  }
}

proof fn stays_open(message: Message, scopes: Scopes, route: [Link], link: Link, next: Int) {
  require is_open(route, message, scopes),
    message.routes.links.has(link),
    link.from == end_of(route)
  require scope_after(message, scopes, scopes.scope_of(last_field(route, message)), link.to) == next
  claim is_open(route + [link], message, scopes)
  claim scopes.scope_of(last_field(route + [link], message)) == next
}

proof fn extends_route(message: Message, scopes: Scopes, scope: Int, link: Link, next: Int) {
  require is_reached_in(message, scopes, scope, link.from), message.routes.links.has(link)
  require scope_after(message, scopes, scope, link.to) == next
  claim is_reached_in(message, scopes, next, link.to)

  prove every route: [Link] {
    if is_open(route, message, scopes)
        and end_of(route) == link.from
        and scopes.scope_of(last_field(route, message)) == scope {
      is_reached_in(message, scopes, next, link.to)
    }
  } by {
    stays_open(message, scopes, route, link, next)
  }
}

proof fn mark_has_route(
  message: Message,
  scopes: Scopes,
  marks: [List<Bool>],
  scope: Int,
  part: Int,
) {
  require is_justified(message, scopes, marks), is_marked(marks, scope, part)
  claim is_reached_in(message, scopes, scope, part)
  decreases part

  prove every link in message.routes.links {
    every from in 0..marks.size {
      if link.to == part
          and is_marked(marks, from, link.from)
          and scope_after(message, scopes, from, part) == scope {
        is_reached_in(message, scopes, scope, part)
      }
    }
  } by {
    mark_has_route(message, scopes, marks, from, link.from)
    extends_route(message, scopes, from, link, scope)
  }
}

proof fn marks_open_routes(message: Message, scopes: Scopes, marks: [List<Bool>]) {
  require is_closed(message, scopes, marks, message.routes.links.size),
    is_justified(message, scopes, marks)
  claim every part: Int {
    has_open_route(message, scopes, part)
      == any scope in 0..marks.size { is_marked(marks, scope, part) }
  }

  prove every route: [Link] {
    if is_open(route, message, scopes) {
      is_marked(marks, scopes.scope_of(last_field(route, message)), end_of(route))
    }
  } by {
    open_route_is_marked(message, scopes, marks, route)
  }

  prove every part: Int {
    every scope in 0..marks.size {
      if is_marked(marks, scope, part) { has_open_route(message, scopes, part) }
    }
  } by {
    mark_has_route(message, scopes, marks, scope, part)
  }
}

spec fn drops_no_more(fewer: Scopes, more: Scopes) -> Bool {
  every holder: FieldId? {
    every field: Int {
      if fewer.drops(fewer.scope_of(holder), field) { more.drops(more.scope_of(holder), field) }
    }
  }
}

proof fn keeps_open_route(message: Message, fewer: Scopes, more: Scopes, route: [Link]) {
  require drops_no_more(fewer, more), is_open(route, message, more)
  claim is_open(route, message, fewer)
  decreases route.size

  if route.size > 0 {
    keeps_open_route(message, fewer, more, route[..route.size - 1])
  }
}
