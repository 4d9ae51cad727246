#!/bin/sh
# A slow formatting helper. It turns a packet's marked text into a web page for a phone.
set -e
sleep 1
echo '<!doctype html><meta charset="utf-8"><meta name="viewport" content="width=device-width">'
echo '<body style="font-family: monospace; white-space: pre-wrap">'
sed -e 's/&/\&amp;/g; s/</\&lt;/g' \
  -e 's|^+.*|<mark>&</mark>|; s|^-.*|<del>&</del>|' \
  -e 's|^SCENE .*|<hr><b>&</b>|; s|^\(ROLE \)*CUT:.*|<mark><b>&</b></mark>|'
