// The dialog that lists every roost, and shows which are solved.
import icons { Icon }
import time { Date }
import ./address { link_to }
import ./catalog { RoostId, RoostSize, date_title, lesson_roosts, roosts_of }
import ./modal { Modal }
import ./saving
import ./session

fn today() -> Date { time.date(Clock.now() + 1m * Window.utc_offset_minutes()) }

pub view Picker(on.close) {
  var tonight = today()
  live unfinished = saving.progress.unfinished_nights(@tonight)

  task catch_up { saving.catch_up() }

  <Modal title="Choose a roost" on.close={on.close()}>
    <div class="shelves">
      <Shelf title="Lessons" blurb="One idea at a time" ids={lesson_roosts()} on.pick={on.close()}/>
      <Shelf
        title="Tonight"
        blurb="A new one every day"
        ids={[:nightly(@tonight)]}
        on.pick={on.close()}
      />
      if not @unfinished.is_empty() {
        <UnfinishedNights nights={@unfinished} on.pick={on.close()}/>
      }
      for size in RoostSize.all {
        <Shelf title={size.title} blurb={size.blurb} ids={roosts_of(size)} on.pick={on.close()}/>
      }
    </div>
  </Modal>
}

view Shelf(title: Str, blurb: Str, ids: [RoostId], on.pick) {
  live solved = ids.count(id => saving.progress.status(id.slug()) == :solved)

  <section class.long={ids.size > 4}>
    <h3>{title} " " <small>"{@solved} of {ids.size} solved"</small></h3>
    <p>{blurb}</p>
    <div class="tiles">
      for id in ids key id.slug() {
        <RoostLink id={id} on.pick={on.pick()}>
          match id {
            :lesson(lesson) => "{Int(lesson) + 1}"
            :numbered(_, number) => "{number}"
            :nightly(_) => <Icon name={icons.moon_star}/>
          }
        </RoostLink>
      }
    </div>
  </section>
}

view UnfinishedNights(nights: [Date], on.pick) {
  <section class="long">
    <h3>"Unfinished nights"</h3>
    <p>"Just as you left them"</p>
    <div class="dates">
      for night in nights key night.day_number() {
        <RoostLink id={:nightly(night)} on.pick={on.pick()}>{date_title(night)}</RoostLink>
      }
    </div>
  </section>
}

view RoostLink(id: RoostId, children: view(), on.pick) {
  live status = saving.progress.status(id.slug())

  <a
    href={link_to(id)}
    data-status={@status.name}
    aria-label={if @status == :unplayed { id.title() } else { "{id.title()}, {@status.name}" }}
    aria-current={if id == session.id { "page" }}
    on.click={on.pick()}
  >
    children()
  </a>
}
