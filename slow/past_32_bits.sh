#!/bin/sh
# Runs test/past_32_bits.sh with a verdict on all 93,000 stems. That can take over a minute.
exec "$(dirname "$0")/../test/past_32_bits.sh" 93000
