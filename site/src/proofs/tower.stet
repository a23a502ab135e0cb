// The proof that a Builder only gives true reasons for its gaps.
part of tower

spec fn may_show(why: Gap, code: Id, museum: Museum, subject: Item, started: Chain) -> Bool {
  if museum.items.has(subject) {
    not started.runs(code) and why.is_true(code, museum, subject)
  }
}

spec fn Builder.has_task_of(self, other: Builder) -> Bool {
  identical(@museum, other.museum)
    and identical(@subject, other.subject)
    and identical(@started, other.started)
}

// Under a code that runs there are only earlier steps. One that doesn't run hangs on each code
// under it that doesn't either, and so does the code that the subject is a tool for.
spec fn is_under(code: Id, waiting: [Id], museum: Museum, subject: Item, started: Chain) -> Bool {
  (every upper in waiting {
    if started.places.get(upper) is some(later) {
      started.places.get(code) is some(place) and place < later
    } else {
      started.runs(code) or hangs_on(museum, subject, upper, code)
    }
  })
    and if museum.items.has(subject) and subject.kind().is_tool() and subject.gives() is some(top) {
      started.runs(code) or hangs_on(museum, subject, top, code)
    }
}

// For a code that runs, the giver is the chain's own step. For any other, it's a survivor.
spec fn Builder.may_draw(self, giver: Item, code: Id) -> Bool {
  @museum.items.has(giver)
    and giver.makes_run(code)
    and if @started.places.get(code) is some(at) {
      giver.part() == @started.steps[at]
    } else {
      not giver.is_lost
    }
}

proof fn one_link_more(museum: Museum, subject: Item, upper: Id, middle: Id, lower: Id) {
  claim if is_link(museum, subject, middle, lower)
      and (upper == middle or hangs_on(museum, subject, upper, middle)) {
    hangs_on(museum, subject, upper, lower)
  }

  some_links_will_do(museum, subject, upper, lower, Links { count: 1 })
  prove every links: Links {
    if hangs_by(museum, subject, upper, middle, links.count)
        and is_link(museum, subject, middle, lower) {
      hangs_on(museum, subject, upper, lower)
    }
  } by {
    prove hangs_by(museum, subject, upper, middle, max(links.count, 1))
    some_links_will_do(museum, subject, upper, lower, Links { count: max(links.count, 1) + 1 })
  }
}

proof fn some_links_will_do(museum: Museum, subject: Item, upper: Id, lower: Id, links: Links) {
  claim if hangs_by(museum, subject, upper, lower, links.count) {
    hangs_on(museum, subject, upper, lower)
  }
}

proof fn a_need_is_under_too(builder: Builder, giver: Item, need: Id, code: Id, waiting: [Id]) {
  require is_under(code, waiting, builder.museum, builder.subject, builder.started)
  require builder.may_draw(giver, code) and giver.waits_for(need)
  claim is_under(need, waiting + [code], builder.museum, builder.subject, builder.started)

  if not builder.started.runs(code) {
    prove every upper: Id {
      if upper == code or hangs_on(builder.museum, builder.subject, upper, code) {
        hangs_on(builder.museum, builder.subject, upper, need)
      }
    } by {
      one_link_more(builder.museum, builder.subject, upper, code, need)
    }
  }
}
