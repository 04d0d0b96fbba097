// Two tabs take turns at random, while storage fills and empties. Each change gives the site a new
// name, which tells whose work is showing and whose is saved.
import random
import test_tabs { BrowserTab, css, open_blank_tab }
import ../backups
import ../helpers { small_site }
import ../views/steps { choose, stored_site }

with test_tabs

table Answer | button: Str {
  keep_ours  | "Keep this tab's site"
  take_saved | "Take the other tab's"
  put_off    | "Decide later"
}

// `replaceable` is the saved site that this tab has shown, or was told to replace. `asked_about` is
// the one that was saved when its question appeared.
data Person { tab: BrowserTab, replaceable: Text, asked_about: Text? = none }

fn Person.shown(self) -> Text { @tab.texts(css("h1"))[0] }
fn Person.is_warned(self) -> Bool { @tab.count(css(".storage-warning")) == 1 }

fn Person.saved(self) -> Text {
  backups.read(stored_site(@tab) else "")?.name else panic("a site is saved")
}

fn Person.make_change(edit self, choice: Int, name: Str, is_full: Bool) {
  (shown, saved) = (@shown(), @saved())
  button = ["Undo", "Redo"].get(choice)
  if button is some(label) {
    if @tab.is_disabled(label) { return }
    @tab.click(label)
  } else {
    choose(@tab, "More", "Rename the site")
    @tab.type("Name", name)
    @tab.click("Save")
  }

  if saved != @replaceable {
    expect @shown() == shown and @saved() == saved
    @asked_about = saved
  } else {
    expect if button is none { @shown() == name } else { @shown() != shown }
    expect @saved() == if is_full { saved } else { @shown() }
  }
}

fn Person.answer(edit self, answer: Answer, is_full: Bool) {
  (shown, saved) = (@shown(), @saved())
  is_out_of_date = @asked_about != saved
  @tab.click(answer.button)
  @asked_about = none

  match answer {
    :put_off => expect @shown() == shown and @saved() == saved and @is_warned()
    :take_saved => {
      expect @shown() == saved and @saved() == saved and not @is_warned()
      expect @tab.is_disabled("Undo") and @tab.is_disabled("Redo")
    }
    :keep_ours if is_out_of_date => {
      expect @shown() == shown and @saved() == saved
      @asked_about = saved
    }
    :keep_ours => {
      expect @shown() == shown and @saved() == if is_full { saved } else { shown }
      @replaceable = saved
    }
  }
}

fn open_person() -> Person {
  tab = open_blank_tab()
  tab.store(:local, "site", backups.write(small_site()))
  tab.visit("/")
  Person { tab, replaceable: small_site().name }
}

test "a tab replaces only a site that it has shown or was told to, and asks at no other time" {
  set_time_limit(120s)
  var people = [open_person(), open_person()], dice = random.new(u64(each(0..4)))
  var answered = 0
  for turn in 0..80 {
    // One tab's saves mostly fail, and the other's mostly work.
    who = dice.below(2)
    is_full = dice.below(4) < [3, 1][who]
    edit person = people[who]
    person.tab.set_storage_full(is_full)
    if person.asked_about is none {
      person.make_change(dice.below(5), "v{turn}", is_full)
    } else {
      person.answer(Answer.all[answered % Answer.all.size], is_full)
      answered += 1
    }

    for edit anyone in people {
      expect anyone.tab.is_visible(Answer.keep_ours.button) == (anyone.asked_about is not none)
      if not anyone.is_warned() {
        expect anyone.shown() == anyone.saved()
        anyone.replaceable = anyone.saved()
      }
    }
  }

  expect answered >= Answer.all.size
}
