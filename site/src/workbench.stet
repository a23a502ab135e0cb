// The chain for the centered item, in blocks and in words.
import icons { Icon }
import ./chain { Id }
import ./collection
import ./drawing { Drawing }
import ./item { Item }
import ./narration { Line }
import ./tower { Tower }

const time_for_a_step = 1.4s

pub view Workbench(subject: Item, found: [Id] = []) {
  live built = tower.build(collection.current, subject, found)

  // The step that the tower has been built up to, while someone is going through them.
  var reached: Int? = none

  action play() {
    restart if running

    for step in 1..=@built.step_count() {
      @reached = step
      await sleep(time_for_a_step)
    }

    @reached = none
  }

  fn go_to(step: Int?) {
    play.stop()
    @reached = step
  }

  task start_over {
    restart on @built

    go_to(none)
  }

  <div class="workbench" class.broad={@built.columns > 4}>
    <Drawing built={@built} reached={@reached}/>
    if @built.steps is some(shown) {
      <section>
        <header>
          <h3>"From the floor up"</h3>
          <button class="small" on.click={if @reached is none { play() } else { go_to(none) }}>
            if @reached is none {
              <Icon name={icons.play}/> "Watch it build"
            } else {
              "Show it all"
            }
          </button>
        </header>
        <Steps
          lines={narration.steps(collection.current, shown, subject)}
          reached={@reached}
          on.pick={go_to(value)}
        />
      </section>
    } else {
      <Breaks built={@built}/>
    }
  </div>
}

view Steps(lines: [Line], reached: Int?, on.pick: Int) {
  <ol class="steps">
    for at, line in lines key at {
      <li class.ahead={reached is some(step) and at >= step}>
        <button
          class="plain"
          aria-current={if reached == at + 1 { "step" }}
          on.click={on.pick(at + 1)}
        >
          <strong>{line.heading}</strong>
          <small>{line.reason}</small>
        </button>
      </li>
    }
  </ol>
}

view Breaks(built: Tower) {
  <section>
    <header><h3>"Where the chain breaks"</h3></header>
    <ul class="breaks">
      for at, (code, why) in built.gaps() key at {
        line = narration.gap(collection.current, code, why)
        <li><strong>{line.heading}</strong><small>{line.reason}</small></li>
      }
    </ul>
  </section>
}
