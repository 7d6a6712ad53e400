# Down the Chocolate Belt

A shared packing line, played over TCP with any line-by-line client.
