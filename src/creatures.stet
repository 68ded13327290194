// The catalog that's used when the host brings no list. With a hundred names of at most eight
// letters, every drawer fits whole on a screen of 80 by 24.
import ./catalog { Catalog, Entry }

const cards = [
  ("Aardvark", "Always first in line, and knows it."),
  ("Alpaca", "Hums when it is thinking."),
  ("Anteater", "Has no teeth, and no regrets."),
  ("Axolotl", "Declines to grow up."),
  ("Baboon", "Has strong views on your picnic."),
  ("Badger", "Changes its bedding more often than you do."),
  ("Basilisk", "Best described from hearsay."),
  ("Bat", "Shouts at the dark until it answers."),
  ("Bear", "Takes the whole winter off."),
  ("Beaver", "Hears running water as a personal insult."),
  ("Bee", "Gives directions by dancing."),
  ("Bison", "Mostly shoulders."),
  ("Camel", "Packs its own lunch."),
  ("Cat", "Was going to do that anyway."),
  ("Centaur", "Impossible to seat at dinner."),
  ("Cheetah", "Early for everything, then needs a nap."),
  ("Cobra", "Wears its hood indoors."),
  ("Crab", "Approaches every problem sideways."),
  ("Crow", "Remembers your face."),
  ("Dingo", "Nobody's dog."),
  ("Dodo", "Withdrawn from circulation."),
  ("Dog", "Has never been so glad to see anyone."),
  ("Dolphin", "Sleeps with half a mind on other things."),
  ("Dragon", "Keeps all its savings in the mattress."),
  ("Duck", "Calm above the waterline."),
  ("Eagle", "Can read this card from where it is."),
  ("Eel", "Will not discuss its childhood."),
  ("Elephant", "Has no need of a catalog."),
  ("Emu", "Once won a war."),
  ("Falcon", "Drops in without warning."),
  ("Ferret", "Knows where your other sock is."),
  ("Firefly", "Reads in bed."),
  ("Flamingo", "Is what it eats."),
  ("Fox", "Did not want those grapes anyway."),
  ("Frog", "Blinks to help itself swallow."),
  ("Gecko", "Regards the ceiling as more floor."),
  ("Giraffe", "First to know when it rains."),
  ("Goat", "Has eaten two earlier copies of this card."),
  ("Goose", "Would like a word with you."),
  ("Gorilla", "Makes its bed every night."),
  ("Griffin", "Filed under both birds and cats."),
  ("Hare", "Still disputes the result."),
  ("Hedgehog", "Knows one big thing."),
  ("Heron", "Can wait longer than you can."),
  ("Hippo", "Faster than you are hoping."),
  ("Horse", "Sleeps through meetings standing up."),
  ("Hyena", "Is not laughing with you."),
  ("Ibex", "Sees no cliff here."),
  ("Iguana", "Keeps a third eye on the sky."),
  ("Jackal", "Asks if you are going to finish that."),
  ("Jaguar", "The cat that likes a bath."),
  ("Kangaroo", "Has pockets, and will tell you so."),
  ("Kiwi", "The bird. For the fruit, see upstairs."),
  ("Koala", "Available four hours a day."),
  ("Kraken", "Please do not release."),
  ("Lemur", "Worships the sun each morning."),
  ("Lion", "Delegates."),
  ("Llama", "Gives frank and sudden feedback."),
  ("Lobster", "Tastes with its feet."),
  ("Lynx", "Was here a moment ago."),
  ("Magpie", "Wrongly accused, it says."),
  ("Mammoth", "Kept in cold storage."),
  ("Manatee", "Has been mistaken for a mermaid."),
  ("Meerkat", "Thought it heard something."),
  ("Mole", "Makes its own mountains."),
  ("Moose", "Larger than you are imagining."),
  ("Moth", "Saw your light was on."),
  ("Mouse", "Lives behind this very drawer."),
  ("Narwhal", "Is real. We checked."),
  ("Newt", "Would like its eye back."),
  ("Octopus", "Has three hearts, and has left the tank."),
  ("Okapi", "Assembled from spare parts."),
  ("Ostrich", "Denies the business with the sand."),
  ("Otter", "Has a favorite rock."),
  ("Owl", "Asks only one question."),
  ("Panda", "Is still having lunch."),
  ("Pangolin", "A pine cone with somewhere to be."),
  ("Parrot", "A pine cone with somewhere to be. Awk!"),
  ("Peacock", "Did not know it was casual."),
  ("Pegasus", "Do not stand underneath."),
  ("Penguin", "Dressed for a better party."),
  ("Phoenix", "Overdue, but always renewed."),
  ("Platypus", "At first thought to be a hoax."),
  ("Puffin", "Carries all the shopping in one trip."),
  ("Quokka", "Delighted to be chosen."),
  ("Raccoon", "Came dressed for the burglary."),
  ("Rhino", "A unicorn built for work."),
  ("Seahorse", "Leaves the pregnancy to the father."),
  ("Shark", "Older than trees."),
  ("Sloth", "This card is not finished y"),
  ("Snail", "Works from home."),
  ("Sphinx", "Prefers to ask the questions."),
  ("Squid", "Answers every complaint in ink."),
  ("Tiger", "Striped all the way down to the skin."),
  ("Toucan", "Always picks up the bill."),
  ("Unicorn", "Catalogued on trust."),
  ("Walrus", "Has been talking of many things."),
  ("Wombat", "Leaves cubes."),
  ("Yeti", "Card blurred."),
  ("Zebra", "Scans as a tin of peaches."),
]

pub fn creatures() -> Catalog {
  Catalog.new(cards.map(((name, note)) => Entry { name, note })) catch _ {
    panic("there are a hundred creatures")
  }
}

test "there are a hundred creatures, with short names" {
  entries = creatures().entries
  expect entries.size == 100 and entries.all(entry => entry.name.size <= 8)
}
