# tables

Typed tables joined by declared links, where deleting a record cascades, clears links or is refused, and the whole effect can be previewed.
