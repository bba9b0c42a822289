# crosstab
A Stet package that arranges records into an HTML table with nested row and column headings.
