# rankings

A Stet package that draws rankings which stray from a reference order by a controlled amount.
