// The earlier drawings, as a visitor meets them.
import random
import test_tabs { BrowserTab, becomes_true, role, wait }
import ./visitor {
  choose, choose_rest, draw_square, figures, open_empty_page, open_page, open_still_page,
  place_beacon, save_elsewhere, saved_text, set_timing, settled_figures, shows_loops, sight_at,
  stroke, tap, timing_of,
}

with test_tabs

// How many earlier drawings there are under Scenes.
fn count_earlier(tab: BrowserTab) -> Int {
  tab.click("Scenes")
  names = tab.texts(role(:menuitem)).filter(name => name.starts_with("Earlier drawing"))
  tab.press("escape")
  names.size
}

fn rest_of(tab: BrowserTab) -> Text {
  tab.click("Tune")
  rest = tab.value("Rest")
  tab.press("escape")
  rest
}

test "a drawing outlasts a look at a scene and a reload" {
  set_time_limit(2m)
  tab = open_empty_page()
  draw_square(tab, 20.0, 20.0, 30.0)
  draw_square(tab, 80.0, 20.0, 20.0)
  choose(tab, "Orchard")
  tab.reload()
  expect settled_figures(tab) == ["5 loops circling", "1 broad patch"] and count_earlier(tab) == 1
  choose(tab, "Earlier drawing 1")
  expect settled_figures(tab) == ["2 loops circling"] and count_earlier(tab) == 1
  tab.reload()
  expect settled_figures(tab) == ["2 loops circling"]
}

test "a drawing outlasts a stroke on a link's and a reload" {
  set_time_limit(2m)
  tab = open_empty_page()
  draw_square(tab, 20.0, 20.0, 30.0)
  square = saved_text(tab)
  tab.visit("/#tank=40-16264w")
  choose_rest(tab, 30)
  expect count_earlier(tab) == 0
  stroke(tab, [(20.0, 80.0), (70.0, 80.0)])
  tab.reload()
  expect settled_figures(tab).is_empty() and rest_of(tab) == "30" and count_earlier(tab) == 1
  expect sight_at(tab, 40.0, 80.0) == :microbe and sight_at(tab, 35.0, 20.0) == :water
  choose(tab, "Earlier drawing 1")
  expect saved_text(tab) == square and rest_of(tab) == "8"
}

// The saved text of each earlier drawing, from the top down.
fn earlier_texts(tab: BrowserTab) -> List<Text> {
  texts = (tab.stored(:local, "earlier") else "").lines().map(line => Text(line))
  expect count_earlier(tab) == texts.size
  texts
}

test "a scene is kept only once it has been painted on, and an empty tank never is" {
  set_time_limit(4m)
  tab = open_still_page()
  draw_square(tab, 20.0, 20.0, 30.0)
  square = saved_text(tab)
  for round in 0..3 {
    for scene in ["Jellyfish", "Rose window", "Orchard", "Whirlpools", "Lighthouses"] {
      choose(tab, scene)
      tap(tab, 98.0, 80.0)
      choose_rest(tab, 9 + round)
    }
  }

  for _ in 0..2 { tab.click("Clear") }
  expect earlier_texts(tab) == [square] and square.starts_with("8-")
  choose(tab, "Orchard")
  stroke(tab, [(5.0, 5.0), (25.0, 5.0)])
  changed = saved_text(tab)
  tab.click("Clear")
  expect earlier_texts(tab) == [changed, square]
}

test "a link's drawing that Undo has gone back to isn't kept, until it's changed again" {
  set_time_limit(2m)
  tab = open_still_page()
  own = draw_line(tab, 1)
  tab.visit("/#tank=40-5e16259w")
  _ = draw_line(tab, 2)
  tab.click("Undo")
  choose_rest(tab, 30)
  if each(false, true) { tab.reload() }
  expect rest_of(tab) == "30"
  tab.click("Clear")
  expect earlier_texts(tab) == [own]
  tab.click("Undo")
  changed = draw_line(tab, 3)
  tab.click("Clear")
  expect earlier_texts(tab) == [changed, own] and changed.starts_with("30-5e")
}

test "two tabs share the earlier drawings, and forgetting them asks first and leaves the tank alone" {
  set_time_limit(2m)
  (first, second) = (open_still_page(), open_page())
  older = draw_line(first, 1)
  first.click("Clear")
  newer = draw_line(second, 2)
  second.click("Clear")
  expect earlier_texts(first) == [newer, older] and earlier_texts(second) == [newer, older]
  draw_square(first, 20.0, 20.0, 30.0)
  square = saved_text(first)
  choose(first, "Forget earlier drawings")
  first.click("Cancel")
  expect earlier_texts(first) == [newer, older] and earlier_texts(second) == [newer, older]
  choose(first, "Forget earlier drawings")
  first.click("Forget")
  for tab in [first, second] {
    for is_reloaded in [false, true] {
      if is_reloaded { tab.reload() }
      tab.click("Scenes")
      expect tab.texts(role(:menuitem))
        == ["Jellyfish", "Rose window", "Orchard", "Whirlpools", "Lighthouses"]
      tab.press("escape")
      expect saved_text(tab) == square and figures(tab).join("").ends_with("1 loop circling")
    }
  }
}

// A tab that's frozen in the background hears nothing.
test "a tab that has missed another's work loses none of it by replacing the drawing" {
  set_time_limit(2m)
  tab = open_still_page()
  replacement = each(Replacement.all)
  _ = draw_line(tab, 1)
  if replacement == :stroke { tab.visit("/#tank=40-5e16259w") }
  tab.store(:local, "earlier", "9-3b16261w", is_heard: false)
  tab.store(:local, "drawing", `"12-3c16261w"`, is_heard: false)
  replace_by(tab, replacement)
  expect earlier_texts(tab) == ["12-3c16261w", "9-3b16261w"]
}

test "nothing is saved over a drawing until it has been saved as an earlier one" {
  set_time_limit(2m)
  tab = open_still_page()
  own = draw_line(tab, 1)
  tab.set_storage_full(true)
  choose(tab, "Orchard")
  expect saved_text(tab) == own and tab.is_visible("Your changes couldn't be saved on this device.")
  tab.set_storage_full(false)
  tab.click("Clear")
  tab.reload()
  expect saved_text(tab) == "8-16264w" and earlier_texts(tab) == [own]
}

test "an earlier drawing brings its count of rest, and Undo and Redo carry it and leave the others" {
  set_time_limit(2m)
  tab = open_empty_page()
  draw_square(tab, 20.0, 20.0, 8.0)
  small = saved_text(tab)
  tab.click("Clear")
  choose_rest(tab, 40)
  draw_square(tab, 80.0, 20.0, 30.0)
  large = saved_text(tab)
  choose(tab, "Earlier drawing 1")
  expect saved_text(tab) == small and rest_of(tab) == "8" and earlier_texts(tab) == [large, small]
  expect becomes_true(3s, () => figures(tab) == ["1 loop circling"])
  tab.click("Undo")
  expect saved_text(tab) == large and rest_of(tab) == "40" and earlier_texts(tab) == [large, small]
  tab.click("Redo")
  expect saved_text(tab) == small and rest_of(tab) == "8" and earlier_texts(tab) == [large, small]
}

// Draws a line of a length that goes by the number, and returns the text of the whole drawing.
fn draw_line(tab: BrowserTab, number: Int) -> Text {
  stroke(tab, [(20.0, 80.0), (30.0 + 5.0 * F64(number), 80.0)])
  saved_text(tab)
}

test "eight are kept, and a ninth never pushes off the one that's being chosen" {
  set_time_limit(2m)
  tab = open_still_page()
  var lines = List<Text>()
  for number in 1..=9 {
    lines.push(draw_line(tab, number))
    tab.click("Clear")
  }

  expect earlier_texts(tab) == lines[1..].reversed()
  lines.push(draw_line(tab, 10))
  choose(tab, "Earlier drawing 8")
  expect saved_text(tab) == lines[1] and earlier_texts(tab) == lines[3..].reversed() + [lines[1]]
}

test "a drawing that's cleared twice is kept once, at its newer count of rest" {
  set_time_limit(2m)
  tab = open_still_page()
  draw_square(tab, 20.0, 20.0, 30.0)
  for button in ["Clear", "Undo"] { tab.click(button) }
  choose_rest(tab, 12)
  tab.click("Clear")
  choose_rest(tab, 20)
  expect count_earlier(tab) == 1
  choose(tab, "Earlier drawing 1")
  expect shows_loops(tab, 1) and rest_of(tab) == "12"
}

test "choosing the drawing that's in the tank starts its light afresh, and loses neither count" {
  set_time_limit(2m)
  tab = open_empty_page()
  draw_square(tab, 20.0, 20.0, 30.0)
  at_eight = saved_text(tab)
  for button in ["Clear", "Undo"] { tab.click(button) }
  choose_rest(tab, 12)
  at_twelve = saved_text(tab)
  expect settled_figures(tab) == ["1 loop circling"]
  choose(tab, "Earlier drawing 1")
  expect shows_loops(tab, 1) and saved_text(tab) == at_eight and earlier_texts(tab) == [at_twelve]
  expect settled_figures(tab) == ["1 loop circling"]
  tab.click("Undo")
  expect saved_text(tab) == at_twelve
}

test "an entry that can't be read is left out, and the others still open" {
  set_time_limit(2m)
  tab = open_still_page()
  tab.store(:local, "earlier", "8-3a16261w\n[\"8-12\n9-3b16261w")
  tab.reload()
  expect count_earlier(tab) == 2
  choose(tab, "Earlier drawing 2")
  expect saved_text(tab) == "9-3b16261w"
}

test "drawings that differ only in a beacon's timing are both kept, and Lighthouses isn't" {
  set_time_limit(2m)
  tab = open_still_page()
  _ = draw_line(tab, 1)
  place_beacon(tab, 20.0, 80.0)
  set_timing(tab, 37, 5)
  at_five = saved_text(tab)
  tab.click("Clear")
  choose(tab, "Earlier drawing 1")
  tap(tab, 20.0, 80.0)
  expect timing_of(tab) == ("37", "5") and saved_text(tab) == at_five
  tab.type("Delay", "6")
  tab.click("Clear")
  both: List<Text> = [at_five.replace(".37.5-", ".37.6-"), at_five]
  expect earlier_texts(tab) == both and both[0] != both[1]
  choose(tab, "Lighthouses")
  expect figures(tab) == ["6 beacons"]
  tab.click("Clear")
  expect earlier_texts(tab) == both and figures(tab).is_empty()
}

test "picking a link's beacon isn't a change, and placing, setting or removing one is" {
  set_time_limit(4m)
  tab = open_still_page()
  _ = draw_line(tab, 9)
  place_beacon(tab, 20.0, 80.0)
  link = saved_text(tab)
  for button in ["Undo", "Undo", "Thread"] { tab.click(button) }
  own = draw_line(tab, 0)
  tab.visit("/#tank={link}")
  place_beacon(tab, 20.0, 80.0)
  expect timing_of(tab) == ("48", "0") and saved_text(tab) == own and earlier_texts(tab).is_empty()
  match each("place", "set", "remove") {
    "place" => tap(tab, 60.0, 80.0)
    "set" => tab.type("Delay", "1")
    else => tab.click("Remove")
  }

  expect not [own, link].has(saved_text(tab))
    and earlier_texts(tab) == [own]
    and tab.address() == "/"
  tab.click("Undo")
  expect saved_text(tab) == "+{link}"
}

// The ways that a visitor can come by a drawing of their own.
type Origin = drawn | other_tab | changed_scene | changed_link | redone

fn make_drawing(tab: BrowserTab, origin: Origin, number: Int) {
  tab.click("Clear")
  match origin {
    :other_tab => return save_elsewhere(tab, "{10 + number}-{9000 + number}wbdf{7261 - number}w")
    :changed_scene => choose(tab, "Orchard")
    :changed_link => tab.visit("/#tank=20-3c16261w")
    :drawn | :redone => choose_rest(tab, 10 + number)
  }

  stroke(tab, [(5.0, 5.0), (10.0 + 3.0 * F64(number), 5.0)])
  if origin == :redone {
    for button in ["Undo", "Redo"] { tab.click(button) }
  }
}

type Replacement = scene | clear | stroke

// A stroke replaces the visitor's drawing only if it's on a link's.
fn replace_by(tab: BrowserTab, replacement: Replacement) {
  match replacement {
    :scene => choose(tab, "Rose window")
    :clear => tab.click("Clear")
    :stroke => stroke(tab, [(20.0, 80.0), (70.0, 80.0)])
  }
}

test "however a drawing was made and replaced, it comes back exactly after a reload" {
  set_time_limit(16m)
  origin = each(Origin.all)
  tab = open_still_page()
  for number, (is_on_link, replacement) in [
    (false, Replacement.scene),
    (false, Replacement.clear),
    (true, Replacement.scene),
    (true, Replacement.clear),
    (true, Replacement.stroke),
  ] {
    make_drawing(tab, origin, number)
    own = saved_text(tab)
    if is_on_link { tab.visit("/#tank=40-5e16259w") }
    replace_by(tab, replacement)
    tab.reload()
    expect saved_text(tab) != own and count_earlier(tab) > 0
    choose(tab, "Earlier drawing 1")
    expect saved_text(tab) == own
  }
}

type Move = stroke | scene | clear | link | earlier | tune | undo | redo | reload

// The microbes and colors of a saved text, without its count of rest.
fn runs_of(text: Str) -> Text { text.cut('-').1 else panic("it has a hyphen") }

// A slow model of README.md's rules for keeping an earlier drawing, on saved texts.
fn with_on_top(older: [Text], replaced: Str, chosen: Str) -> List<Text> {
  var texts: List<Text> = [replaced]
  texts.extend(older.filter(text => runs_of(text) != runs_of(replaced)))
  if texts.size == 9 {
    texts.remove(if texts[8] == chosen { 7 } else { 8 })
  }

  texts
}

test "whatever two tabs do in turn, the earlier drawings are just those that they've replaced" {
  set_time_limit(16m)
  var dice = random.new(each(1, 2, 3))
  tabs = [open_still_page(), open_still_page()]
  link = "40-5e16259w"
  var unchanged = Set.of([runs_of(link), runs_of(saved_text(tabs[0]))])
  choose(tabs[0], "Orchard")
  unchanged.add(runs_of(saved_text(tabs[0])))
  var model = List.filled_by(6, i => "{10 + i}-{i + 2}b{16262 - i}w")
  tabs[0].store(:local, "earlier", model.join("\n"))
  for turn in 0..50 {
    tab = tabs[dice.below(2)]
    (own, was_on_link) = (saved_text(tab), tab.address() != "/")
    move = if dice.below(4) == 0 { Move.stroke } else { Move.all[dice.below(Move.all.size)] }
    place = dice.below(model.size)
    match move {
      :stroke => stroke(tab, [(2.0, 8.0 + 2.0 * F64(turn)), (6.0, 8.0 + 2.0 * F64(turn))])
      :scene => choose(tab, "Orchard")
      :clear => tab.click("Clear")
      :link => tab.visit("/#tank={link}")
      :earlier => choose(tab, "Earlier drawing {place + 1}")
      :tune => choose_rest(tab, 4 + dice.below(37))
      :undo => tab.press("ctrl+z")
      :redo => tab.press("ctrl+shift+z")
      :reload => tab.reload()
    }

    wait(10ms)
    chosen = if move == :earlier { copy model[place] } else { "" }
    if move == :earlier { expect saved_text(tab) == chosen }
    is_replaced = move is :scene | :clear | :earlier or (move == :stroke and was_on_link)
    if is_replaced and not unchanged.has(runs_of(own)) { model = with_on_top(model, own, chosen) }
    expect (tab.stored(:local, "earlier") else "") == model.join("\n")
  }

  expect model.size == 8 and tabs.all(tab => earlier_texts(tab) == model)
}

fn clear_with_no_room(tab: BrowserTab) {
  tab.set_storage_full(true)
  tab.click("Clear")
  tab.set_storage_full(false)
}

test "a tab that couldn't keep a drawing leaves it where another tab has since kept it" {
  set_time_limit(2m)
  first = open_still_page()
  draw_square(first, 20.0, 20.0, 30.0)
  a = saved_text(first)
  clear_with_no_room(first)
  second = open_still_page()
  draw_square(second, 100.0, 20.0, 40.0)
  b = saved_text(second)
  choose(second, "Orchard")
  _ = draw_line(first, 1)
  second.close()
  first.reload()
  expect earlier_texts(first) == [b, a]
}

test "a drawing that couldn't be kept goes on top later, and a forgotten one stays away" {
  set_time_limit(2m)
  first = open_still_page()
  draw_square(first, 20.0, 20.0, 30.0)
  a = saved_text(first)
  draw_square(first, 100.0, 20.0, 40.0)
  c = saved_text(first)
  for _ in 0..2 { first.click("Undo") }
  x = draw_line(first, 1)
  first.click("Clear")
  draw_square(first, 20.0, 20.0, 30.0)
  first.set_storage_full(true)
  draw_square(first, 100.0, 20.0, 40.0)
  clear_with_no_room(first)
  second = open_page()
  expect saved_text(second) == a and earlier_texts(second) == [x]
  choose(second, "Forget earlier drawings")
  for button in ["Forget", "Clear"] { second.click(button) }
  expect earlier_texts(second) == [a]
  _ = draw_line(first, 2)
  second.close()
  first.reload()
  expect earlier_texts(first) == [c, a]
}

test "a drawing that's chosen while there's no room isn't pushed off once there is" {
  set_time_limit(2m)
  tab = open_still_page()
  own = draw_line(tab, 1)
  older = List.filled_by(8, i => "8-{i + 2}b{16262 - i}w")
  tab.store(:local, "earlier", older.join("\n"))
  tab.set_storage_full(true)
  choose(tab, "Earlier drawing 8")
  tab.set_storage_full(false)
  _ = draw_line(tab, 2)
  expect earlier_texts(tab) == [own] + older[..6] + [older[7]]
}

type Turn = replace | stroke | forget | keep_elsewhere | forget_elsewhere

// Returns the text of the drawing that the line made.
fn try_line(tab: BrowserTab, number: Int) -> Text {
  text = draw_line(tab, number)
  tab.click("Undo")
  text
}

// There are only eleven drawings, so the two tabs often keep the same one, and can reach the limit
// of eight.
test "whenever the storage is full, a tab's later saves add just what it couldn't keep" {
  set_time_limit(8m)
  var dice = random.new(each(1, 2, 3))
  tab = open_still_page()
  lines = List.filled_by(11, number => try_line(tab, number))
  var model = List.filled_by(6, i => copy lines[i]), unsaved = List<Text>()
  tab.store(:local, "earlier", model.join("\n"))
  for _ in 0..30 {
    number = dice.below(lines.size)
    turn = [Turn.replace, :stroke, :keep_elsewhere, Turn.all[dice.below(5)]][dice.below(4)]
    is_full = turn is :replace | :forget and dice.below(3) > 0
    if turn == :forget and count_earlier(tab) == 0 { continue }
    tab.set_storage_full(is_full)
    match turn {
      :replace => {
        _ = draw_line(tab, number)
        tab.click("Clear")
      }
      :stroke => _ = try_line(tab, number)
      :forget => {
        choose(tab, "Forget earlier drawings")
        tab.click("Forget")
      }
      :keep_elsewhere | :forget_elsewhere => {}
    }

    tab.set_storage_full(false)
    if turn is :replace | :stroke and not is_full {
      model = unsaved.filter(text => not model.has(text)) + model
      model.truncate(8)
      unsaved = []
    }

    if turn == :forget { unsaved = [] }
    match turn {
      :replace if is_full => unsaved = with_on_top(unsaved, lines[number], "")
      :replace | :keep_elsewhere => model = with_on_top(model, lines[number], "")
      :forget | :forget_elsewhere => model = []
      :stroke => {}
    }

    // There's nothing left to keep once they're all there.
    if turn == :replace and unsaved.all(text => model.has(text)) { unsaved = [] }
    if turn is :keep_elsewhere | :forget_elsewhere {
      tab.store(:local, "earlier", model.join("\n"))
    }

    expect (tab.stored(:local, "earlier") else "") == model.join("\n")
  }
}
