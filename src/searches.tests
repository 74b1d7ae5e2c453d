// Searches the index in the folder "index", for the tests of the modules that fill it or read it.
import ./query
import ./search

// Returns the matches' paths from the working folder, best first.
pub fn ranked(arguments: [Text]) -> List<Text> {
  matches = search.run("index", query.parse(arguments))
  matches.map(message => copy message.path.trim_prefix("/here/"))
}

// Returns those for a query of one argument, sorted.
pub fn found(argument: Str) -> List<Text> { ranked([argument]).sorted() }
