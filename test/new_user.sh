#!/bin/sh
# A new user can add the package and release the README's example.
. test/user/setup.sh

release_example
