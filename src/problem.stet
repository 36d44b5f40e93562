// What's wrong with a file, in words for the person who has to mend it.
pub data Problem { message: Text }
