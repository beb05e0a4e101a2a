#!/usr/bin/env node
// Answers the Screenshots port of src/board/colors.tests, since a page test can take a picture but can't
// look at one. `stet doc TESTS.port` has the protocol.
import { readFileSync } from "node:fs";
import { createInterface } from "node:readline";
import { inflateSync } from "node:zlib";

// Reads the kind of PNG that Chromium writes: eight bits to a channel, and not interlaced.
function decode(file) {
  const [width, height] = [file.readUInt32BE(16), file.readUInt32BE(20)];
  const channels = { 2: 3, 6: 4 }[file[25]];
  if (file[24] !== 8 || !channels || file[28] !== 0) throw new Error("an unexpected kind of PNG");

  const chunks = [];
  for (let at = 8; at < file.length; at += 12 + file.readUInt32BE(at)) {
    if (file.toString("latin1", at + 4, at + 8) !== "IDAT") continue;
    chunks.push(file.subarray(at + 8, at + 8 + file.readUInt32BE(at)));
  }

  // Each row starts with the number of a filter, which predicts a byte from those before it.
  const filtered = inflateSync(Buffer.concat(chunks));
  const stride = width * channels;
  const bytes = Buffer.alloc(stride * height);
  for (let y = 0; y < height; y++) {
    const filter = filtered[y * (stride + 1)];
    for (let x = 0, at = y * stride; x < stride; x++, at++) {
      const left = x >= channels ? bytes[at - channels] : 0;
      const above = y > 0 ? bytes[at - stride] : 0;
      const corner = x >= channels && y > 0 ? bytes[at - stride - channels] : 0;
      bytes[at] = filtered[at + y + 1] + predict(filter, left, above, corner);
    }
  }

  return { width, height, channels, bytes };
}

function predict(filter, left, above, corner) {
  if (filter < 4) return [0, left, above, (left + above) >> 1][filter];
  const miss = (byte) => Math.abs(left + above - corner - byte);
  return [left, above, corner].reduce((best, byte) => (miss(byte) < miss(best) ? byte : best));
}

let picture;

const operations = {
  "Screenshots.load"(name) {
    picture = decode(readFileSync(`tmp/screenshots/${name}.png`));
    return null;
  },

  "Screenshots.pixel"(x, y) {
    const { width, height, channels, bytes } = picture;
    if (x < 0 || x >= width || y < 0 || y >= height) throw new Error(`no pixel at ${x}, ${y}`);
    const [r, g, b] = bytes.subarray((y * width + x) * channels);
    return { r, g, b, a: 255 };
  },
};

for await (const line of createInterface({ input: process.stdin })) {
  const { op, args } = JSON.parse(line);
  try {
    console.log(JSON.stringify({ ok: op ? operations[op](...args) : null }));
  } catch (error) {
    console.log(JSON.stringify({ stop: error.message }));
  }
}
