# Too Few to Publish

A full-screen terminal program for reviewing a table of survey counts before it's published.
