// A lead makes random changes over several days, on both the server and plain_mission.tests. They
// have to agree on what's refused, on whom a change harms, and on each day and each picture.
import calls { Edit, ExportCall, Seen }
import random
import server/scenarios { TestClient, kill, start, wait }
import ../share/sizes { Gigabytes }
import ../share/utc { Minute, UtcTime, minutes_per_day }
import ./activity
import ./charts { Chart }
import ./contacts { ContactEntry }
import ./crew { signed_in }
import ./days
import ./deliveries { Delivery, Stage, Standing }
import ./entries { at, list_of, withdrawing }
import ./ground { Proposal, ReportEntry }
import ./impact { Delay, Impact }
import ./journeys
import ./loads { Load }
import ./main { play }
import ./pass_lists
import ./pictures { PictureEntry, Sketch }
import ./plain_mission { Mission, fate_at }
import ./plan { Playback, picture }
import ./rows { Contact, Picture, Received, Volume }
import ./scenes { contact_id }
import ./slips { Fate }

with scenarios

// The model names each row, and `ids` has the server's id for each name.
type Trial { lead: TestClient, model: Mission, ids: Map<Text, Text> = Map(), dice: random.Rng }

test "the server agrees with a plain mission" (seed: u32) {
  set_time_limit(10m)
  play(() => {
    var trial = Trial {
      lead: signed_in("admin"),
      model: Mission { now: 9 * 60, capacities: [(9 * 60, 12)] },
      dice: random.new(seed),
    }

    _ = trial.lead.send(Server.ground.resize([], Edit.of(300, 12)))
    for step in 1..=80 {
      trial.pass_time()
      trial.take_step("{step}")
      if step % 10 == 0 { trial.compare_screens() }
    }
  })
}

// ## Choosing a step

fn Trial.pass_time(edit self) {
  @model.now += if @dice.below(8) == 0 { @dice.below(minutes_per_day) + 1 } else { 1 }
  wait(Moment.from_seconds(real(@model.now) * 60) - Clock.now())
}

fn Trial.take_step(edit self, name: Str) {
  (minute, size) = (@some_minute(), Gigabytes.units(5 + 5 * @dice.below(10)))
  shot = picture(name, minute, size, promised: max(@some_minute(), minute) + 1)
  contact = Contact {
    id: name,
    station: name,
    starts: minute,
    minutes: [2, 6, 180][@dice.below(3)],
    rate: Gigabytes.units(1 + @dice.below(15)),
  }

  old_shot = copy @model.pictures.reversed().get(@dice.below(4))
  old_contact = copy @model.contacts.reversed().get(@dice.below(3))
  match @dice.below(24) {
    0..=5 => @put_picture(none, shot)
    6..=7 => if old_shot is some(it) {
      @put_picture(it, Picture { ..shot, id: it.id, title: it.title })
    }
    8 => if old_shot is some(it) { @withdraw(it) }
    9..=11 => @put_contact(none, contact)
    12 => if old_contact is some(it) {
      @put_contact(it, Contact { ..contact, id: it.id, station: it.station })
    }
    13 => if old_contact is some(it) { @cancel(it) }
    14 => {
      if @dice.below(3) == 0 { @resize(size + 12) }  // The next one, in the same minute, wins.
      @resize(size * 3 + 3)
    }
    15..=19 => @report_on_any()
    20..=22 => @paste_any(contact)
    else => {
      kill()
      start([])
    }
  }
}

// Often at or beside something that's planned already, so that there are ties and near misses.
fn Trial.some_minute(edit self) -> Minute {
  now = @model.now
  midnight = now + minutes_per_day - now % minutes_per_day
  planned =
    @model.pictures.map(it => it.taken) + @model.contacts.flat_map(it => [it.starts, it.ends()])
  choices = planned.filter(it => it >= now) + [now, midnight, now + @dice.below(minutes_per_day)]
  choices[@dice.below(choices.size)] + [-60, -1, 0, 0, 1][@dice.below(5)]
}

// Mostly of a contact that's over, and often of nothing, or of a small part of what it could send.
fn Trial.report_on_any(edit self) {
  choices = @model.contacts.filter(it => it.ends() <= @model.now or @dice.below(20) == 0)
  if choices.is_empty() { return }
  contact = choices[@dice.below(choices.size)]
  most = contact.can_send().units
  amounts = [0, 0, @dice.below(min(most, 60)), @dice.below(most), most, most + 1]
  @report(contact, Gigabytes.units(amounts[@dice.below(amounts.size)]))
}

// The newest few contacts, each shifted or not, and sometimes a new one.
fn Trial.paste_any(edit self, contact: Contact) {
  var listed = List<Contact>()
  for saved in @model.contacts.reversed() {
    if listed.size == 3 or (saved.starts <= @model.now and @dice.below(10) > 0) { continue }
    like = if @dice.below(3) == 0 { contact } else { saved }
    starts = saved.starts + [-10, -1, 0, 2, 10][@dice.below(5)]
    listed.push(Contact { ..saved, starts, minutes: like.minutes, rate: like.rate })
  }

  if listed.is_empty() or @dice.below(3) == 0 { listed.push(contact) }
  @paste(listed)
}

// ## Taking it on both

fn Trial.put_picture(edit self, saved: Picture?, shot: Picture) {
  var next = copy @model
  if next.pictures.find_where(it => it == saved) is some(i) {
    next.pictures[i] = shot
  } else {
    next.pictures.push(shot)
  }

  sketch = Sketch { desk: shot.desk, taken: picture_entry(shot).taken, size: shot.size }
  asking = Server.pictures.forecast(@ids.get(shot.id), sketch)
  is_too_late = shot.taken <= next.now or (saved is some(it) and @has_taken(it))
  if is_too_late or next.first_overflow() is not none {
    expect @save_picture(saved, shot, [], none) fails e
      and e.kind is :invalid | :forbidden
      and e.message.contains("overfill") != is_too_late
      and @lead.post_call(asking).contains(e.message)
    return
  }

  forecast = @lead.send(asking) else panic("one was asked for")
  broken = forecast.impact.broken
  expect forecast.no_room is none and harm_in(broken) == @model.harm_from(next, shot.id)
  expect waits_in(forecast.impact) == @model.waits_from(next, shot.id)
  compare_full_line(forecast.chart, next)
  arrives = next.playback().arrived.get(shot.id).map(it => real(it.minute))
  expect forecast.fate == fate_at(arrives)
  for delay in broken {
    expect @save_picture(saved, shot, broken.filter(it => it != delay), forecast.fate) fails e
      and e.message.contains("haven't accepted")
  }

  // A picture that's on time needs no forecast, and a late one needs one that's no better than it.
  // Saving a picture just as it was changes nothing, so that needs none either.
  is_on_time = arrives is some(minute) and minute <= real(shot.promised)
  needs_forecast = not is_on_time and saved != shot
  if needs_forecast {
    too_hopeful = Fate.arrives((arrives else Int.max_value()) - 1)
    for shown in [none, some(too_hopeful)] {
      expect @save_picture(saved, shot, broken, shown) fails e
        and e.message.starts_with("This picture would miss its promise")
    }
  }

  seen: Fate? = if needs_forecast { forecast.fate } else { none }
  @ids[shot.id] = @save_picture(saved, shot, broken, seen)
  if saved != shot { expect @last_logged() == @model.logged_for(next, shot.id) }
  @model = next
}

fn Trial.save_picture(
  self,
  saved: Picture?,
  shot: Picture,
  accepted: [Delay],
  shown: Fate?,
) -> Text {
  was = saved else return @lead.send(Server.pictures.add(accepted, shown, picture_entry(shot)))
  typed = Edit.of(picture_entry(was), picture_entry(shot))
  _ = @lead.send(Server.pictures.change(@ids[shot.id], accepted, shown, typed))
  @ids[shot.id]
}

fn Trial.has_taken(self, shot: Picture) -> Bool {
  shot.taken <= @model.now and shot.placement is :in_plan
}

fn Trial.withdraw(edit self, shot: Picture) {
  call = withdrawing(@ids[shot.id], picture_entry(shot), placement: shot.placement)
  if @has_taken(shot) { return @expect_refusal(call, "already been taken") }
  @lead.send(call)
  @model.pictures.retain(it => it != shot)
}

fn Trial.put_contact(edit self, saved: Contact?, contact: Contact) {
  (others, entry) = (@model.contacts.filter(it => it != saved), contact_entry(contact))
  next = Mission { ..@model, contacts: others + [contact] }
  refusal: Str? = if saved is some(it) and it.starts <= next.now {
    "already begun"
  } else if contact.starts <= next.now {
    "has passed"
  } else if others.any(it => max(it.starts, contact.starts) < min(it.ends(), contact.ends())) {
    "overlaps"
  } else {
    none
  }

  if refusal is some(why) {
    @expect_refusal(Server.ground.forecast(Proposal.put(@ids.get(contact.id), entry)), why)
  }

  if saved is some(was) {
    (id, typed) = (@ids[contact.id], Edit.of(contact_entry(was), entry))
    if refusal is some(why) {
      return @expect_refusal(Server.ground.change_contact(id, [], typed), why)
    }

    @change_ground(
      next,
      :put(id, entry),
      accepted => Server.ground.change_contact(id, accepted, typed),
    )
  } else {
    if refusal is some(why) { return @expect_refusal(Server.contacts.add(entry), why) }
    @lead.send(Server.contacts.add(entry))
    @ids[contact.id] = contact_id(@lead, contact.id)
    @model = next
  }
}

fn Trial.paste(edit self, listed: [Contact]) {
  pasted = list_of(listed.map(contact_entry))
  if @model.refusal_of(listed) is some(why) {
    @expect_refusal(Server.ground.forecast(Proposal.paste(pasted)), why)
    return @expect_refusal(Server.pass_lists.save([], pasted), why)
  }

  next = @model.after_pasting(listed)
  @change_ground(next, :paste(pasted), accepted => Server.pass_lists.save(accepted, pasted))
  for contact in listed.filter(it => not @ids.has(it.id)) {
    @ids[contact.id] = contact_id(@lead, contact.id)
  }
}

fn Trial.cancel(edit self, contact: Contact) {
  (id, seen) = (@ids[contact.id], Seen.of(contact_entry(contact)))
  if contact.starts <= @model.now {
    @expect_refusal(Server.ground.forecast(Proposal.cancel(id)), "already begun")
    return @expect_refusal(Server.ground.cancel_contact(id, [], seen), "already begun")
  }

  next = Mission { ..@model, contacts: @model.contacts.filter(it => it != contact) }
  @change_ground(next, :cancel(id), accepted => Server.ground.cancel_contact(id, accepted, seen))
}

fn Trial.resize(edit self, capacity: Volume) {
  next = Mission { ..@model, capacities: @model.capacities + [(@model.now, capacity)] }
  typed = Edit.of(@model.capacity_in(@model.now), capacity)
  if next.first_overflow() == next.now {
    @expect_refusal(Server.ground.forecast(Proposal.resize(capacity)), "can't be smaller")
    return @expect_refusal(Server.ground.resize([], typed), "can't be smaller")
  }

  @change_ground(next, :resize(capacity), accepted => Server.ground.resize(accepted, typed))
}

fn Trial.report(edit self, contact: Contact, received: Received) {
  (id, saved) =
    (@ids[contact.id], ReportEntry { received: contact.received, count: contact.report_count })
  typed = Edit.of(saved, ReportEntry { ..saved, received })
  var next = @model.after_reporting(contact, received)
  refusal: Str? = if @model.now < contact.ends() {
    "hasn't ended"
  } else if @model.now > contact.ends() + 7 * minutes_per_day {
    "seven days"
  } else if received > contact.rate * contact.minutes {
    "no more than"
  } else if received != contact.received and next.first_overflow() == next.now {
    "would hold"
  } else {
    none
  }

  if refusal is some(why) {
    @expect_refusal(Server.ground.forecast(Proposal.report(id, received)), why)
    return @expect_refusal(Server.ground.report(id, [], typed), why)
  }

  if received == contact.received {
    expect @lead.send(Server.ground.report(id, [], typed)) == saved
    return
  }

  for edit it in next.contacts {
    if it.id == contact.id { it.report_count += 1 }
  }

  @change_ground(next, :report(id, received), accepted => Server.ground.report(id, accepted, typed))
}

fn Trial.change_ground<T: Owned>(
  edit self,
  wanted: Mission,
  proposal: Proposal,
  saving: fn([Delay]) -> ExportCall<T>,
) {
  forecast = @lead.send(Server.ground.forecast(proposal)) else panic("one was asked for")
  (next, broken) = (wanted.after_bumping(), forecast.impact.broken)
  expect harm_in(broken) == @model.harm_from(next, none)
  expect waits_in(forecast.impact) == @model.waits_from(next, none)
  expect harm_in(forecast.put_back) == @model.put_back_in(next)
  compare_full_line(forecast.chart, next)
  for delay in broken {
    @expect_refusal(saving(broken.filter(it => it != delay)), "haven't accepted")
  }

  _ = @lead.send(saving(broken))
  if not broken.is_empty() { expect @last_logged() == @model.logged_for(next, none) }
  @model = next
}

fn Trial.last_logged(self) -> List<Text> {
  @lead.send(Server.activity.list(none)).happenings[0].harms.map(it => it.text)
}

fn Trial.expect_refusal<T: Owned>(self, call: ExportCall<T>, why: Str) {
  reply = @lead.post_call(call)
  expect 400 <= reply.status() < 500 and reply.contains(why)
}

// ## Comparing them

fn Trial.compare_screens(self) {
  played = @model.playback()
  for day in 0..@model.now / minutes_per_day + 2 { @compare_day(day * minutes_per_day, played) }

  recent = @lead.send(Server.contacts.recent())
  reportable = @model.contacts.filter(it => 0 <= @model.now - it.ends() <= 7 * minutes_per_day)
  expect recent.map(it => it.station) == reportable.sorted_by(it => -it.starts).map(it => it.id)
  for load in recent { compare_load(load, played) }

  var at_risk = List<Text>()
  for shot in @model.pictures {
    journey = @lead.send(Server.journeys.one(@ids[shot.id]))
    @compare_delivery(journey.picture, shot, played)
    @compare_chart(journey.chart, played)
    expect journey.legs.map(leg => (leg.station, leg.amount))
      == played.sent.keys().filter(it => it.0 == shot.id).map(it => (it.1, played.sent[it]))
    arrives = played.arrived.get(shot.id)?.minute else Int.max_value()
    if arrives > max(shot.promised, @model.now) { at_risk.push(shot.id) }
  }

  expect @lead.send(Server.deliveries.at_risk()).map(it => it.title).sorted() == at_risk.sorted()
}

fn Trial.compare_day(self, first: Minute, played: Playback) {
  (day, end) = (@lead.send(Server.days.one(utc.day_of(real(first)))), first + minutes_per_day)
  shots = @on_board_during(first, end, played)
  expect day.pictures.map(it => it.title) == shots.map(it => it.id)
  expect day.chart.start == real(first) and day.chart.end == real(end)
  for i, shot in shots { @compare_delivery(day.pictures[i], shot, played) }

  @compare_chart(day.chart, played)

  fullest = day.peak.minute - real(0)
  expect day.peak.on_board == played.levels[first..end].max()
  expect played.levels[first..end].find(day.peak.on_board) == fullest - first
  expect day.capacity_at_peak == @model.capacity_in(fullest)
  expect day.taken == shots.filter(it => it.taken >= first).sum(it => it.size)
  expect day.left_at_midnight == @carried_into(end, played)
  expect day.sent == @carried_into(first, played) + day.taken - day.left_at_midnight

  expect day.contacts.map(it => it.station) == @stations_during(first, end)
  for load in day.contacts { compare_load(load, played) }
}

fn compare_load(load: Load, played: Playback) {
  expect load.shares.map(it => (it.title, it.amount))
    == played.sent.keys().filter(it => it.1 == load.station).map(it => (it.0, played.sent[it]))
  expect load.sends <= (load.received else load.can_send)
}

fn Trial.compare_chart(self, chart: Chart, played: Playback) {
  (first, end) = (chart.start - real(0), chart.end - real(0))
  expect chart.bands.map(it => it.title) == @on_board_during(first, end, played).map(it => it.id)
  expect chart.passes.map(it => it.station) == @stations_during(first, end)
  compare_full_line(chart, @model)
  for pass in chart.passes {
    contact = @model.contacts.first_where(it => it.id == pass.station) else panic("it's listed")
    could_send =
      played.levels[contact.starts..contact.ends()].sum(level => min(level, contact.rate))
    expect pass.holds_data_back == (could_send > (contact.received else could_send))
  }
}

fn Trial.on_board_during(self, first: Minute, end: Minute, played: Playback) -> List<Picture> {
  @model.planned()
    .filter(it => it.taken < end and (played.arrived.get(it.id)?.minute else end) > first)
}

fn Trial.stations_during(self, first: Minute, end: Minute) -> List<Text> {
  passing = @model.contacts.filter(it => it.starts < end and it.ends() > first)
  passing.sorted_by(it => it.starts).map(it => it.id)
}

fn compare_full_line(chart: Chart, model: Mission) {
  midnight = real(0)
  for minute in chart.start..chart.end {
    expect chart.capacity_at(minute) == model.capacity_in(minute - midnight)
  }
}

fn Trial.carried_into(self, minute: Minute, played: Playback) -> Gigabytes {
  played.levels[minute] - @model.planned().filter(it => it.taken == minute).sum(it => it.size)
}

fn Trial.compare_delivery(self, shown: Delivery, shot: Picture, played: Playback) {
  arrival = played.arrived.get(shot.id)
  expect shown.arrives == arrival.map(it => real(it.minute))
    and shown.station == arrival?.contact.id

  arrives = arrival?.minute else Int.max_value()
  expect (shown.standing is :bumped) == (shot.placement is :bumped)
  expect (shown.standing is :not_recorded) == (shot.placement is :not_recorded)
  expect (shown.standing is :on_time) == (arrives <= shot.promised)
  expect (shown.stage is :delivered) == (arrives <= @model.now)
  expect (shown.stage is :on_board) == (@has_taken(shot) and arrives > @model.now)
}

// ## From the model's terms to the server's

// The model's minute 0 is the midnight before the scene starts.
fn real(minute: Minute) -> Minute { at("00:00").minute + minute }

fn picture_entry(shot: Picture) -> PictureEntry {
  PictureEntry(Picture { ..shot, taken: real(shot.taken), promised: real(shot.promised) })
}

fn contact_entry(contact: Contact) -> ContactEntry {
  ContactEntry(Contact { ..contact, starts: real(contact.starts) })
}

fn harm_in(broken: [Delay]) -> List<(Text, Fate, Fate)> {
  broken.map(delay => (delay.title, modeled(delay.was), modeled(delay.becomes)))
}

fn waits_in(impact: Impact) -> List<(Text, Gigabytes)> {
  impact.waiting.map(it => (it.title, it.more))
}

fn modeled(fate: Fate) -> Fate {
  if fate is :arrives(minute) { :arrives(minute - real(0)) } else { fate }
}
