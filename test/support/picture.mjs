// Reads how light each pixel of one of Chromium's screenshots is.
import { inflateSync } from "node:zlib";

const linear = Array.from({ length: 256 }, (_, level) => {
  return level <= 10 ? level / 255 / 12.92 : ((level / 255 + 0.055) / 1.055) ** 2.4;
});

// A PNG stores each byte as its difference from a guess, and each row says how that was made.
function guess(filter, left, up, corner) {
  if (filter < 4) return [0, left, up, (left + up) >> 1][filter];
  const distance = (byte) => Math.abs(left + up - corner - byte);
  return [left, up, corner].reduce((best, byte) => distance(byte) < distance(best) ? byte : best);
}

export class Picture {
  constructor(png) {
    this.channels = png[25] == 6 ? 4 : 3;
    this.stride = png.readUInt32BE(16) * this.channels + 1;
    const chunks = [];
    for (let at = 8; at < png.length; at += png.readUInt32BE(at) + 12) {
      const body = png.subarray(at + 8, at + 8 + png.readUInt32BE(at));
      if (png.toString("latin1", at + 4, at + 8) == "IDAT") chunks.push(body);
    }

    const { channels, stride } = this, bytes = this.bytes = inflateSync(Buffer.concat(chunks));
    for (let row = 0; row < bytes.length; row += stride) {
      for (let column = 1, at = row + 1; column < stride; column++, at++) {
        const left = column > channels ? bytes[at - channels] : 0;
        const up = row > 0 ? bytes[at - stride] : 0;
        const corner = row > 0 && column > channels ? bytes[at - stride - channels] : 0;
        bytes[at] += guess(bytes[row], left, up, corner);
      }
    }
  }

  // The luminance of each pixel that's wholly inside the box.
  within({ left, top, right, bottom }) {
    const pixels = [];
    for (let y = Math.ceil(top); y < Math.floor(bottom); y++) {
      for (let x = Math.ceil(left); x < Math.floor(right); x++) {
        const [red, green, blue] = this.bytes.subarray(y * this.stride + 1 + x * this.channels);
        pixels.push(0.2126 * linear[red] + 0.7152 * linear[green] + 0.0722 * linear[blue]);
      }
    }

    return pixels;
  }
}

// Whether two luminances are as far apart as WCAG asks of a drawing's parts, which is 3 to 1.
export function standsOut(one, other) {
  return Math.max(one, other) + 0.05 >= 3 * (Math.min(one, other) + 0.05);
}
