# The Smallest Station

A terminal game: stop a loose-coupled train with the right door beside a platform one step wide.
