// Paints the book that README.md's times are for, with its two recipes, in the working folder.
// It's in C since Python would take an hour over its 450 million pixels.
#include <math.h>
#include <stdint.h>
#include <stdio.h>
#include <stdlib.h>
#include <string.h>
#include <sys/stat.h>
#include <zlib.h>

enum { PAGES = 32, SPREADS = 2 };

// Positions and sizes are shares of the page.
typedef struct { float x, y, radius_x, radius_y, color[3], shadow; } Oval;

static const float paper[3] = {244, 238, 222}, ink[3] = {36, 30, 30}, shade[3] = {8, 6, 14};

static int width_of(int page) { return page > PAGES ? 13000 + page : 3380 + page * 7 % 41; }
static int height_of(int page) { return page > PAGES ? 5600 : 2785 + page * 5 % 31; }
static int coat_count(int page) { return 1 + (page - 1) % 3; }

static Oval coat(int page, int i) {
  float radius = 0.19 / sqrt(coat_count(page));
  return (Oval){0.25 + 0.29 * i, 0.36 + 0.09 * ((page + 2 * i) % 4), radius * 0.85, radius / 0.85,
                {192, 48, 42}, 0.7};
}

static int list_ovals(int page, Oval *ovals) {
  int count = 0;
  ovals[count++] = (Oval){0.5, 0.3, 0.47, 0.27, {186, 214, 230}, 0};
  ovals[count++] = (Oval){0.5, 0.82, 0.47, 0.15, {134, 172, 104}, 0.2};
  ovals[count++] = (Oval){0.85, 0.1, 0.05, 0.06, {232, 184, 32}, 0.1};
  ovals[count++] = (Oval){0.1 + 0.02 * page, 0.93, 0.02, 0.025, {192, 48, 42}, 0.5};
  for (int i = 0; i < coat_count(page); i++) {
    Oval body = ovals[count++] = coat(page, i);
    float neck = body.y - body.radius_y;
    ovals[count++] = (Oval){body.x, neck - 0.04, 0.06, 0.07, {104, 72, 40}, 0.4};
    ovals[count++] = (Oval){body.x, neck - 0.02, 0.04, 0.05, {240, 200, 170}, 0};
    ovals[count++] = (Oval){body.x, neck, 0.012, 0.006, {208, 84, 96}, 0};
  }
  return count;
}

static void mix(float *under, const float *over, float share) {
  share = fminf(fmaxf(share, 0), 1);
  for (int c = 0; c < 3; c++) under[c] += (over[c] - under[c]) * share;
}

// Roughly normal, with a deviation of 1.
static float noise(uint64_t *state) {
  uint32_t bits = (*state = *state * 6364136223846793005u + 1442695040888963407u) >> 32;
  return ((bits & 255) + (bits >> 8 & 255) + (bits >> 16 & 255) + (bits >> 24) - 510.0f) / 148;
}

static void paint_row(int page, int y, uint64_t *state, uint8_t *row) {
  Oval ovals[16];
  int count = list_ovals(page, ovals), width = width_of(page);
  for (int x = 0; x < width; x++) {
    float color[3] = {paper[0], paper[1], paper[2]};
    for (Oval *oval = ovals; oval < ovals + count; oval++) {
      float across = ((float)x / width - oval->x) / oval->radius_x;
      float down = ((float)y / height_of(page) - oval->y) / oval->radius_y;
      float outside = (sqrtf(across * across + down * down) - 1) * oval->radius_x * width;
      if (outside > 6) continue;
      float stroke[3] = {oval->color[0], oval->color[1], oval->color[2]};
      mix(stroke, paper, 0.14f * sinf(x * 0.15f + 3 * sinf(y / 190.f)) * sinf(x / 30.f + y / 140.f));
      mix(stroke, shade, oval->shadow * powf((across + 1) / 2, 3));
      mix(color, stroke, 0.5f - outside);
      mix(color, ink, (5 - fabsf(outside)) / 2);
    }
    float grain = noise(state) * (page % 4 < 2 ? 0.8f : 1.6f);
    for (int c = 0; c < 3; c++) {
      float level = color[c] + grain + noise(state) * (page % 4 < 2 ? 1.35f : 0.8f);
      row[3 * x + c] = fminf(fmaxf(level + 0.5f, 0), 255);
    }
  }
}

static int guess(int filter, int left, int above, int corner) {
  int to_left = abs(above - corner), to_above = abs(left - corner);
  int to_corner = abs(left + above - 2 * corner);
  int other = to_above <= to_corner ? above : corner;
  int paeth = to_left <= to_above && to_left <= to_corner ? left : other;
  return (int[]){0, left, above, (left + above) / 2, paeth}[filter];
}

// Like libpng, this takes the filter that leaves the smallest differences.
static void filter_row(const uint8_t *row, const uint8_t *above, int size, uint8_t *stored) {
  uint8_t line[1 + size];
  long best = -1;
  for (int filter = 0; filter < 5; filter++) {
    long sum = 0;
    line[0] = filter;
    for (int i = 0; i < size; i++) {
      line[1 + i] = row[i] - guess(filter, row[i - 3], above[i], above[i - 3]);
      sum += abs((int8_t)line[1 + i]);
    }
    if (best < 0 || sum < best) best = sum, memcpy(stored, line, 1 + size);
  }
}

static void put_chunk(FILE *file, const char *name, const void *body, uint32_t size) {
  uint32_t length = __builtin_bswap32(size);
  uint32_t sum = __builtin_bswap32(crc32(crc32(0, (const Bytef *)name, 4), body, size));
  fwrite(&length, 4, 1, file), fwrite(name, 4, 1, file);
  fwrite(body, 1, size, file), fwrite(&sum, 4, 1, file);
}

static void save_page(int page) {
  size_t size = 3 * width_of(page), height = height_of(page), total = (1 + size) * height;
  uint8_t *stored = malloc(total), *packed = malloc(total), *rows = calloc(2, 3 + size);
  uint64_t state = page;
  for (size_t y = 0; y < height; y++) {
    uint8_t *row = rows + 3 + y % 2 * (3 + size), *above = rows + 3 + (y + 1) % 2 * (3 + size);
    paint_row(page, y, &state, row);
    filter_row(row, above, size, stored + y * (1 + size));
  }

  // Odd pages have libpng's settings, and even ones have zlib's own.
  z_stream z = {.next_in = stored, .avail_in = total, .next_out = packed, .avail_out = total};
  deflateInit2(&z, 6, Z_DEFLATED, 15, 8, page % 2 ? Z_FILTERED : Z_DEFAULT_STRATEGY);
  deflate(&z, Z_FINISH);
  size_t chunk_size = page % 2 ? 8192 : 65536;

  char name[32];
  sprintf(name, "scans/page-%02d.png", page);
  FILE *file = fopen(name, "wb");
  uint32_t header[4] = {__builtin_bswap32(size / 3), __builtin_bswap32(height), 0x0208};
  fputs("\x89PNG\r\n\x1a\n", file);
  put_chunk(file, "IHDR", header, 13);
  for (size_t at = 0; at < z.total_out; at += chunk_size) {
    put_chunk(file, "IDAT", packed + at, fmin(chunk_size, z.total_out - at));
  }
  put_chunk(file, "IEND", "", 0);
  fclose(file), deflateEnd(&z), free(stored), free(packed), free(rows);
}

static void put_dab(FILE *file, const char *word, int page, float x, float y) {
  fprintf(file, "%s page-%02d.png %.0f %.0f\n", word, page, x * width_of(page), y * height_of(page));
}

static void save_recipe(const char *name, const char *last_lines) {
  FILE *file = fopen(name, "w");
  Oval first = coat(1, 0), second = coat(8, 0), third = coat(19, 0);
  put_dab(file, "old", 1, first.x - first.radius_x / 2, first.y);
  put_dab(file, "old", 1, first.x + first.radius_x * 0.9, first.y);
  put_dab(file, "old", 8, second.x + second.radius_x / 2, second.y);
  put_dab(file, "old", 19, third.x, third.y + 0.1);
  put_dab(file, "protect", 8, second.x, second.y - second.radius_y);
  put_dab(file, "protect", 19, third.x, third.y - third.radius_y - 0.09);
  for (int page = 1; page <= PAGES + SPREADS; page++) {
    for (int i = 0; page % 5 != 0 && i < coat_count(page); i++) {
      Oval body = coat(page, i);
      float width = width_of(page), height = height_of(page);
      float reach_x = 1.18 * body.radius_x * width, reach_y = 1.18 * body.radius_y * height;
      fprintf(file, "box page-%02d.png %.0f %.0f %.0f %.0f\n", page, body.x * width - reach_x,
              body.y * height - reach_y, 2 * reach_x, 2 * reach_y);
    }
  }
  fputs(last_lines, file), fclose(file);
}

int main(void) {
  mkdir("scans", 0777);
  save_recipe("change.txt", "new #e8b820\n");
  save_recipe("swap.txt", "new #e8b820\nswap\n");
#pragma omp parallel for schedule(dynamic)
  for (int page = PAGES + SPREADS; page >= 1; page--) save_page(page);
}
