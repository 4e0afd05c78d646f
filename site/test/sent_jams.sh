#!/bin/sh
exec ../slow/sent_jams.sh sample
