// The title of each pamphlet, and a line from it.
import ../rules/academy { Academy }
import ../rules/scholars { Pamphlet, Scholar }
import ../rules/theory { School }
import ./names { excuse_text, name_of }

pub data Excerpt { title: Text, quote: Text }

pub fn excerpt_of(pamphlet: Pamphlet, academy: Academy) -> Excerpt {
  Pamphlet { author, genre, school, season } = pamphlet
  if season == 0 { return early_excerpt(pamphlet) }
  match genre {
    :signature => Excerpt {
      title: "The Academy's Endorsement",
      quote: "We, the undersigned, have never doubted {name_of(school)}.",
    }
    :insult => Excerpt {
      title: insult_title(author, name_of(school)),
      quote: insults_for(school)[season % 4],
    }
    :defense => {
      patch = academy.patches.first_where(
        patch => patch.season == season and patch.author == author
      ) else panic("a defense is published with its patch")
      Excerpt {
        title: "In Defense of {name_of(school)}",
        quote: "{openings[season % openings.size]} {excuse_text(school, patch.excuse)}",
      }
    }
    :conversion(left) => {
      earlier = academy.press.count(
        other => other.author == author and other.genre is :conversion(_) and other.season < season
      )
      Excerpt { title: "Farewell to {name_of(left)}", quote: farewells_of(author)[earlier % 3] }
    }
  }
}

// What a pamphlet commits its author to.
pub fn stance_of(pamphlet: Pamphlet) -> Text {
  "{if pamphlet.genre == :insult { "against" } else { "for" }} {name_of(pamphlet.school)}"
}

const openings: List<Text> = [
  "A child could see the answer.",
  "There is no difficulty here.",
  "I have always privately maintained this.",
  "My critics have overlooked one thing.",
  "Far from refuting us, this was to be expected.",
]

fn insult_title(author: Scholar, target: Str) -> Text {
  match author {
    :nautilus => "A Final Word on {target}"
    :limpet => "Why I Do Not Receive Friends of {target}"
    :urchin => "Forty Points Against {target}"
    :whelk => "A Prayer for Those Who Believe in {target}"
    :krill => "Why {target} Will Get Us All Killed"
    :cuttle => "Errata to {target}, Volume One"
    :elver => "A Few Small Questions About {target}"
  }
}

table insults_for(target: School) -> [Str; 4] {
  :roof     => ["Its defenders go up forever, and are solid all the way through.", "They have not changed their minds, for want of anything to change them into.", "It is a theory of the ceiling, by people who have never looked up.", "They predict that nothing will happen, and in their lectures nothing does."]
  :crack    => ["I have located the crack. It runs through the authors.", "They have foretold the end of the world so often that one begins to look forward to it.", "The only thing here that cannot bear its own weight is the argument.", "I was kept awake by a dreary groaning, but it was only their third chapter."]
  :worm     => ["Like its subject, this theory is the same at both ends.", "At last, a school that has found something more boring than itself.", "It has no backbone, no eyes and no idea where it is going. Then there is the Worm.", "They looked into the unknown, and thought at once of lunch."]
  :singer   => ["It has one note, which is one more than its followers have ideas.", "If the Maker wished to speak to us, it would not have begun with these people.", "They hear a noise and assume that it is about them.", "I have read the hymnal. I now understand why the Singer only hums."]
  :upstairs => ["There is nobody upstairs, and the same may be said of the authors.", "And on whose ceiling, pray, does the Neighbor's neighbor stand?", "They propose an entire second world, having made no mark on this one.", "I have shelved it under fiction, and the fiction has complained."]
}

table farewells_of(author: Scholar) -> [Str; 3] {
  :nautilus => ["I have not changed my position. The position has moved.", "Careful readers will find that I said so all along.", "My earlier works were written by an assistant."]
  :limpet   => ["I have not let go of anything in sixty years. It was quite refreshing.", "One goes where the better people are going.", "I shall not be moved again. I have sent for my things."]
  :urchin   => ["This is not a retreat. I am advancing in another theory.", "The ground was untenable, and the company was worse.", "I have never surrendered, and I am getting good at it."]
  :whelk    => ["It came to me in a dream, with footnotes.", "The truth is simple, and that one had begun to rattle.", "I was lost, and then found, and am now somewhere else."]
  :krill    => ["I was worrying about entirely the wrong thing.", "It is even worse than I thought, in a different way.", "Please disregard my previous screams."]
  :cuttle   => ["I did the sums again. I apologize to nobody.", "I change color when the facts do. What do you do?", "This one is wrong too, but by less."]
  :elver    => ["Sorry, is it all right if I think something else?", "My supervisor says that this will end my career.", "That's the third time I have rewritten my thesis."]
}

fn early_excerpt(pamphlet: Pamphlet) -> Excerpt {
  (title, quote) = early_wording(pamphlet.author, pamphlet.school, pamphlet.genre == :signature)
  Excerpt { title, quote }
}

table early_wording(author: Scholar, school: School, is_signature: Bool) -> (Str, Str) {
  _         | _         | true => ("The Charter of the Academy", "Its purpose shall be to confirm what is known.")
  :nautilus | :roof     | _    => ("The Roof, in Nine Volumes", "There is no more to be said, as the next eight volumes will show.")
  :nautilus | _         | _    => ("Against Elsewhere", "If there were another place, I should have been invited.")
  :limpet   | _         | _    => ("On Staying Put", "The Roof has never gone anywhere, and look how well it has done.")
  :urchin   | :worm     | _    => ("Monsters I Have Nearly Seen", "There is something in that ice, and I mean to have it stuffed.")
  :whelk    | :singer   | _    => ("Hymns for a Low Ceiling", "One day it will sing, and we shall know the words.")
  :krill    | :crack    | _    => ("Is It Safe?", "No.")
  :cuttle   | _         | _    => ("A Review of Miss Elver's Novel", "I could find no evidence for any of the characters.")
  :elver    | :upstairs | _    => ("The Lodger Above: A Novel", "What if our ceiling, she whispered, were somebody's floor?")
  _         | _         | _    => ("A Dissertation on the Roof", "I find that it is solid, as is required for the degree.")
}
