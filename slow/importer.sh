#!/bin/sh
# Makes test/importer.sh's checks on the package just as its users get it.
exec sh test/importer.sh as-shipped
