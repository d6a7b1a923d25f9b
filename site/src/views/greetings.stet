// What the sphinx says as each wall begins. The early hours teach the game.
import ../rules/catalog { Choice, Hour }

// Returns a heading, and the words below it.
pub table greeting_for(choice: Choice) -> (Str, Str) {
  :hour(hour)  => greeting_at(hour)
  :day(_)      => ("One wall a day.", "Every traveler who passes on this date is asked the same riddle. Which of my tiles lie?")
  :fresh(_, _) => ("The dust is still on it.", "I carved this one a moment ago, and already I forget. Which of my tiles lie?")
}

table greeting_at(hour: Hour) -> (Str, Str) {
  :first    => ("Which of my tiles lie?", "I carved this wall, and I can no longer solve it. Mark each true tile honest and shade each false one, until the whole wall agrees with itself. Begin with A2. Could an honest tile say that?")
  :second   => ("A tile can count itself.", "“My row” includes the tile that says it, and so do “the corners” if it stands in one. “My row right of me” does not. No honest tile ever calls itself a liar.")
  :third    => ("Mind the neighbors.", "Neighbors share an edge, never just a corner. Tiles agree when they are all honest, and also when they all lie.")
  :fourth   => ("When nothing is certain, suppose.", "Press Suppose, chalk a guess, and mark what must follow. I will check each mark, and if a tile cracks, I will tell you which guess was wrong.")
  :fifth    => ("A lie tells you something too.", "Once you know that a tile lies, the opposite of what it says is as good as any truth.")
  :sixth    => ("Midnight.", "The tiles that speak of themselves, or of each other, are often the loose stones. Pull on those first.")
  :seventh  => ("Odd and even.", "I was proud of these. They give away nothing until one tile is left. And remember that zero is even.")
  :eighth   => ("I used to ask just one riddle.", "Four legs, two legs, three legs. Then someone answered it, and I took up masonry.")
  :ninth    => ("The threads grow longer.", "You may have to follow a supposition through three tiles before a fourth objects.")
  :tenth    => ("I don’t remember carving this.", "But those are my claw marks, so it has one reading and only one.")
  :eleventh => ("The east is turning gray.", "Twenty-five tiles. I have stared at them for a thousand years, and they have stared back.")
  :twelfth  => ("The last wall before dawn.", "The sun will not rise until this one agrees with itself. Take your time.")
}
